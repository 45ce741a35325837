Time         Issue  Topic   Title                              Experts
09:00-09:30  #3     Fonts   Color fonts                        Ana
09:30-09:55  #5     Layout  Gaps in subgrids                   Ana, Bo
09:55-10:00  #9     Text    Adopt hanging quotes (vote on #6)  Bo

Expert  Joins  Leaves  Waits  Waits by topic
Ana     09:00  09:55       0               0
Bo      09:30  10:00       0               0

Waiting in this order: 0 minutes (the least possible)
Waiting sorted by topic: 0 minutes (#3 #5 #9)

Left out  Title                                 Why
#1        Ruby overhang                         can't be held: Dara from 14:00
#2        Adopt ruby overhang (vote on #1)      needs #1 first
#4        Masonry                               no time left
#8        Adopt contrast function (vote on #7)  needs #7 first
