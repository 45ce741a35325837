Time         Issue  Topic    Title                             Experts
09:00-09:20  #2     Fonts    Color fonts                       Bo
09:20-09:30  #1     Color    Contrast function                 Ana
09:30-09:40  #3     Liaison  Guest report                      Ana, Fay
09:40-09:55  #4     Text     Ruby overhang                     Ana, Fay
09:55-10:00  #5     Text     Adopt ruby overhang (vote on #4)  Ana

Expert  Joins  Leaves  Waits  Waits by topic
Ana     09:20  10:00       0              20
Bo      09:00  09:20       0               0
Fay     09:30  09:55       0               0

Waiting in this order: 0 minutes (the least possible)
Waiting sorted by topic: 20 minutes (#1 #2 #3 #4 #5)
