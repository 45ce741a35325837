Time         Issue  Topic    Title            Experts
09:00-09:05  #1     Admin    Opening remarks  Ana
09:05-09:25  #3     Layout   Masonry          Ana
09:25-09:50  #2     Fonts    Color fonts      Bo
09:50-10:00  #4     Wrap-up  Next steps       Bo

Expert  Joins  Leaves  Waits  Waits by topic
Ana     09:00  09:25       0              25
Bo      09:25  10:00       0              20

Waiting in this order: 0 minutes (the least possible)
Waiting sorted by topic: 45 minutes (#1 #2 #3 #4)
