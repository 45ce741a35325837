No issue was selected for this meeting.

Left out  Title        Why
#1        Color fonts  can't be held: Eli until 08:30
#2        Masonry      no time left
