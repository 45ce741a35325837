Time         Issue  Topic   Title                             Experts
09:00-09:20  #11    Color   Wide-gamut blending               Ana, Eli
09:20-09:35  #14    Color   Contrast function                 Bo
09:35-09:50  #13    Fonts   Fallback metrics                  Chen, Dara
09:50-10:10  #16    Fonts   Color fonts                       Ana, Eli
10:10-10:35  #12    Layout  Gaps in subgrids                  Bo, Chen
10:35-10:40  #15    Layout  Adopt subgrid gaps (vote on #12)  Ana, Bo, Chen
10:40-11:00  #17    Text    Ruby overhang                     Dara
11:00-11:15  #19    Text    Underline offsets                 Ana, Chen

Expert  Joins  Leaves  Waits
Ana     09:00  11:15      75
Bo      09:20  10:40      35
Chen    09:35  11:15      40
Dara    09:35  11:00      50
Eli     09:00  10:10      30

Waiting: 230 minutes.
