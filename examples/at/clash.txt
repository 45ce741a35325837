Time         Issue  Topic    Title         Experts
09:00-09:20  #7     Admin    Charter       Ana
09:20-09:55  #3     Liaison  Guest report  Ana

Expert  Joins  Leaves  Waits  Waits by topic
Ana     09:00  09:55       0               0

Waiting in this order: 0 minutes (the least possible)
Waiting sorted by topic: 0 minutes (#7 #3)

Left out  Title        Why
#2        Color fonts  can't be held with #7: #7 at 09:00, Eli until 09:30
