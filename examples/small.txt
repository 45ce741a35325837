Time         Issue  Topic   Title        Experts
09:00-09:15  #1     Color   Contrast     Ana
09:15-09:30  #3     Layout  Masonry      Ana, Bo
09:30-10:00  #2     Fonts   Color fonts  Bo

Expert  Joins  Leaves  Waits  Waits by topic
Ana     09:00  09:30       0              30
Bo      09:15  10:00       0               0

Waiting in this order: 0 minutes (the least possible)
Waiting sorted by topic: 30 minutes (#1 #2 #3)
