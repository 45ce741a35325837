Time         Issue  Topic  Title  Experts
09:00-09:10  #2     T      B
09:10-09:20  #3     U      C      Ana
09:20-09:29  #4     T      D
09:29-09:37  #1     T      A

Expert  Joins  Leaves  Waits  Waits by topic
Ana     09:10  09:20       0               0

Waiting in this order: 0 minutes (the least possible)
Waiting sorted by topic: 0 minutes (#1 #2 #4 #3)
The order by topic isn't valid: Ana isn't available for #3.
