Time         Issue  Topic    Title                        Experts
11:30-12:00  #1     Color    Contrast function            Ana
12:00-13:00  #3     General  Lunch
13:00-13:30  #2     Color    Adopt contrast (vote on #1)  Ana

Expert  Joins  Leaves  Waits  Waits by topic
Ana     11:30  13:30      60               0

Waiting in this order: 60 minutes (the least possible)
Waiting sorted by topic: 0 minutes (#1 #2 #3)
The order by topic isn't valid: #3 doesn't start at 12:00.
