Time         Issue  Topic    Title         Experts
09:05-09:25  #3     Fonts    Color fonts   Ana
09:25-09:35  #1     Liaison  Guest report  Ana, Fay

Expert  Joins  Leaves  Waits  Waits by topic
Ana     09:05  09:35       0               0
Fay     09:25  09:35       0               0

Waiting in this order: 0 minutes (the least possible)
Waiting sorted by topic: 0 minutes (#3 #1)
The order by topic isn't valid: Fay isn't available for #1.

Left out  Title    Why
#2        Masonry  can't be held with #1: Fay from 09:25 until 09:35
