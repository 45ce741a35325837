Time         Issue  Topic   Title                Experts
09:00-09:20  #6     Color   Wide-gamut blending  Ana, Eli
09:20-10:00  #7     Layout  Masonry              Ana
10:00-10:10  #4     Fonts   Fallback metrics     Ana, Dara
10:10-10:25  #5     Text    Ruby overhang        Dara

Expert  Joins  Leaves  Waits  Waits by topic
Eli     09:00  09:20       0               0
Ana     09:00  10:10       0               0
Dara    10:00  10:25       0              40

Waiting in this order: 0 minutes (the least possible)
Waiting sorted by topic: 40 minutes (#6 #4 #7 #5)
The order by topic isn't valid: Dara isn't available for #4.

Left out  Title              Why
#1        Vertical text      can't be held with #4: Dara from 10:00
#2        Underline offsets  can't be held with #4 #5: Dara from 10:00
#3        Color fonts        can't be held: Eli until 09:45, Dara from 10:00
