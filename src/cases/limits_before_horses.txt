Procession
3 groups in a column of 170 m, at 60 m/min.
Its head crosses the start line at 10:30:00, and its tail at 10:32:50.

Warnings
========
! No. 1 Pipers comes within 70 m of No. 3 Greys, which waits in Chandlers Row. Keep the band silent there.

Order of march
==============
No.  Group   Kind              Rank  Length  From head  Waits in
  1  Pipers  band                 1    30 m        0 m  Abbey Street
  2  Guilds  walkers              2   100 m       40 m  Bell Yard
  3  Greys   horses (nervous)     3    20 m      150 m  Chandlers Row

Assembly map
============
The column marches up the page. One character of a street is 4 m.
B band, H horses, C carriage, W walkers, ! nervous horses

===== START LINE
| ^ |
|   | Abbey Street: 40 m before the start line, 30 of 30 m used
|   +--------+
|   <BBBBBBBB|  0 m  No. 1 Pipers
|   +--------+
| ^ |
|   | Bell Yard: 60 m before the start line, 100 of 100 m used
|   +-------------------------+
|   <WWWWWWWWWWWWWWWWWWWWWWWWW|  0 m  No. 2 Guilds
|   +-------------------------+
| ^ |
|   | Chandlers Row: 110 m before the start line, 20 of 50 m used
|   +-------------+
|   <!!!!!        |  0 m  No. 3 Greys
|   +-------------+
| ^ |
|   | Long Acre: 300 m before the start line, 0 of 50 m used, admits band, walkers
| ^ |

Cue sheet
=========
Step off  Street         Group
10:29:20  Abbey Street   No. 1 Pipers
10:29:40  Bell Yard      No. 2 Guilds
10:30:40  Chandlers Row  No. 3 Greys

Cue cards
=========

No. 1 Pipers
Wait      In Abbey Street, at the junction.
10:29:20  Step off onto the route, and march at 60 m/min.
          You lead the procession.
10:30:00  Cross the start line.
! No. 1 Pipers comes within 70 m of No. 3 Greys, which waits in Chandlers Row. Keep the band silent there.

- - - - - - - - - - - - - - - - - - - - - - - - - - - - - - - - - - - - - - - -

No. 2 Guilds
Wait      In Bell Yard, at the junction.
10:29:40  Step off onto the route, and march at 60 m/min.
          Follow 10 m behind No. 1 Pipers.
          They join further on, at Abbey Street, so don't close up.
10:30:40  Cross the start line.

- - - - - - - - - - - - - - - - - - - - - - - - - - - - - - - - - - - - - - - -

No. 3 Greys
Wait      In Chandlers Row, at the junction.
10:30:40  Step off onto the route, and march at 60 m/min.
          Follow 10 m behind No. 2 Guilds.
          They join further on, at Bell Yard, so don't close up.
10:32:30  Cross the start line.
! No. 1 Pipers comes within 70 m of No. 3 Greys, which waits in Chandlers Row. Keep the band silent there.

