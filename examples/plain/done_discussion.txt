Time         Issue  Topic   Title                    Experts
09:00-09:10  #3     Layout  Masonry                  Ana, Chen
09:10-09:11  #2     Text    Adopt ruby (vote on #4)  Ana, Bo
09:11-09:21  #1     a11y    Spacing                  Bo, Chen

Expert  Joins  Leaves  Waits  Waits by topic
Ana     09:00  09:11       0               0
Bo      09:10  09:21       0               0
Chen    09:00  09:21       1               1

Waiting in this order: 1 minute (the least possible)
Waiting sorted by topic: 1 minute (#3 #2 #1)
