Time         Issue  Topic   Title                                Experts
09:00-09:20  #3     Color   Contrast function                    Bo
09:20-09:35  #5     Fonts   Color fonts                          Ana
09:35-09:55  #1     Layout  Gaps in subgrids                     Ana, Chen
09:55-10:00  #4     Layout  Publish the grid draft (vote on #1)  Ana

Expert  Joins  Leaves  Waits  Waits by topic
Ana     09:20  10:00       0               0
Bo      09:00  09:20       0               0
Chen    09:35  09:55       0               0

Waiting in this order: 0 minutes (the least possible)
Waiting sorted by topic: 0 minutes (#3 #5 #1 #4)

Left out  Title                            Why
#2        Adopt subgrid gaps (vote on #1)  can't be held with #1: Bo until 09:30, Chen from 09:20
