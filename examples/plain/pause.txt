Time         Issue  Topic   Title              Experts
09:00-09:10  #1     Color   Contrast function  Ana, Eli
09:10-09:40                 (pause)
09:40-09:50  #2     Fonts   Color fonts        Ana, Bo
09:50-10:00  #3     Layout  Masonry            Ana, Bo, Dara

Expert  Joins  Leaves  Waits  Waits by topic
Ana     09:00  10:00      30               0
Bo      09:40  10:00       0               0
Eli     09:00  09:10       0               0
Dara    09:50  10:00       0               0

Waiting in this order: 30 minutes (the least possible)
Waiting sorted by topic: 0 minutes (#1 #2 #3)
The order by topic isn't valid: Dara isn't available for #3.
