Time         Issue  Topic   Title                             Experts
09:00-09:20  #11    Color   Wide-gamut blending               Ana, Eli
09:20-09:40  #16    Fonts   Color fonts                       Ana, Eli
09:40-09:55  #14    Color   Contrast function                 Bo
09:55-10:20  #12    Layout  Gaps in subgrids                  Bo, Chen
10:20-10:25  #15    Layout  Adopt subgrid gaps (vote on #12)  Ana, Bo, Chen
10:25-10:40  #19    Text    Underline offsets                 Ana, Chen
10:40-10:55  #13    Fonts   Fallback metrics                  Chen, Dara
10:55-11:15  #17    Text    Ruby overhang                     Dara

Expert  Joins  Leaves  Waits  Waits by topic
Ana     09:00  10:40      40              75
Bo      09:40  10:25       0              35
Chen    09:55  10:55       0              40
Dara    10:40  11:15       0              50
Eli     09:00  09:40       0              30

Waiting in this order: 40 minutes
Waiting sorted by topic: 230 minutes (#11 #14 #13 #16 #12 #15 #17 #19)
