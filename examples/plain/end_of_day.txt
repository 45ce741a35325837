Time         Issue  Topic    Title                            Experts
23:35-23:55  #1     Layout   Gaps in subgrids                 Ana, Bo
23:55-24:00  #2     Ballots  Adopt subgrid gaps (vote on #1)  Ana

Expert  Joins  Leaves  Waits  Waits by topic
Ana     23:35  24:00       0               0
Bo      23:35  23:55       0               0

Waiting in this order: 0 minutes (the least possible)
Waiting sorted by topic: 0 minutes (#2 #1)
The order by topic isn't valid: the vote #2 comes before its discussion, #1.
