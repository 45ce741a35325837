Time         Issue  Topic  Title          Experts
09:00-09:30  #1     Fonts  Color fonts    Ana
09:30-09:55  #3     Text   Ruby overhang  Ana

Expert  Joins  Leaves  Waits  Waits by topic
Ana     09:00  09:55       0               0

Waiting in this order: 0 minutes (the least possible)
Waiting sorted by topic: 0 minutes (#1 #3)

Left out  Title         Why
#2        Guest report  can't be held: #2 at 09:45
