Time         Issue  Topic   Title                             Experts
09:00-09:15  #14    Color   Contrast function                 Bo
09:15-09:40  #12    Layout  Gaps in subgrids                  Bo, Chen
09:40-09:45  #15    Layout  Adopt subgrid gaps (vote on #12)  Ana, Bo, Chen
09:45-10:00  #19    Text    Underline offsets                 Ana, Chen
10:00-10:20  #11    Color   Wide-gamut blending               Ana, Eli
10:20-10:40  #16    Fonts   Color fonts                       Ana, Eli
10:40-10:55  #13    Fonts   Fallback metrics                  Chen, Dara
10:55-11:15  #17    Text    Ruby overhang                     Dara

Expert  Joins  Leaves  Waits  Waits by topic
Ana     09:40  10:40       0              75
Bo      09:00  09:45       0              35
Chen    09:15  10:55      40              40
Dara    10:40  11:15       0              50
Eli     10:00  10:40       0              30

Waiting in this order: 40 minutes (the least possible)
Waiting sorted by topic: 230 minutes (#11 #14 #13 #16 #12 #15 #17 #19)
