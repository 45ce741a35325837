Time         Issue  Topic  Title          Experts
09:00-09:20  #1     Fonts  Color fonts    Ana
09:20-09:30  #3     Text   Ruby overhang  Ana

Expert  Joins  Leaves  Waits  Waits by topic
Ana     09:00  09:30       0               0

Waiting in this order: 0 minutes (the least possible)
Waiting sorted by topic: 0 minutes (#1 #3)

Left out  Title    Why
#2        Masonry  no time left
