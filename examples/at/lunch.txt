Time         Issue  Topic    Title                Experts
11:00-11:40  #2     Fonts    Color fonts          Bo
11:40-12:00  #5     Text     Ruby overhang        Ana, Bo
12:00-13:00  #3     General  Lunch
13:00-13:20  #1     Color    Wide-gamut blending  Ana, Eli
13:20-14:00  #4     Layout   Masonry              Ana, Chen

Expert  Joins  Leaves  Waits  Waits by topic
Ana     11:40  14:00      60             100
Bo      11:00  12:00       0             100
Chen    13:20  14:00       0               0
Eli     13:00  13:20       0               0

Waiting in this order: 60 minutes (the least possible)
Waiting sorted by topic: 200 minutes (#1 #2 #3 #4 #5)
