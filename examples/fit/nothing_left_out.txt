Time         Issue  Topic   Title        Experts
09:00-09:10  #2     Layout  Masonry      Ana
09:10-09:30  #1     Fonts   Color fonts  Ana, Dara

Expert  Joins  Leaves  Waits  Waits by topic
Ana     09:00  09:30       0               0
Dara    09:10  09:30       0               0

Waiting in this order: 0 minutes (the least possible)
Waiting sorted by topic: 0 minutes (#1 #2)
The order by topic isn't valid: Dara isn't available for #1.
