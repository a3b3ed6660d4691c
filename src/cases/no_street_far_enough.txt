Procession
3 groups in a column of 180 m, at 60 m/min.
Its head crosses the start line at 10:30:00, and its tail at 10:33:00.

Warnings
========
! No. 1 Pipers comes within 80 m of No. 3 Greys, which waits in Mews. Keep the band silent there.

Order of march
==============
No.  Group   Kind              Rank  Length  From head  Waits in
  1  Pipers  band                 1    30 m        0 m  Abbey Street
  2  Guilds  walkers              2    90 m       40 m  Abbey Street
  3  Greys   horses (nervous)     3    40 m      140 m  Mews

Assembly map
============
The column marches up the page. One character of a street is 4 m.
B band, H horses, C carriage, W walkers, ! nervous horses

===== START LINE
| ^ |
|   | Abbey Street: 20 m before the start line, 120 of 120 m used
|   +------------------------------+
|   <BBBBBBB                       |   0 m  No. 1 Pipers
|   <       WWWWWWWWWWWWWWWWWWWWWWW|  30 m  No. 2 Guilds
|   +------------------------------+
| ^ |
|   | Bell Yard: 60 m before the start line, 0 of 45 m used
| ^ |
|   | Mews: 100 m before the start line, 40 of 40 m used
|   +----------+
|   <!!!!!!!!!!|  0 m  No. 3 Greys
|   +----------+
| ^ |

Cue sheet
=========
Step off  Street        Group
10:29:40  Abbey Street  No. 1 Pipers
10:29:50  Abbey Street  No. 2 Guilds
10:30:40  Mews          No. 3 Greys

Cue cards
=========

No. 1 Pipers
Wait      In Abbey Street, at the junction.
10:29:40  Step off onto the route, and march at 60 m/min.
          You lead the procession.
10:30:00  Cross the start line.
! No. 1 Pipers comes within 80 m of No. 3 Greys, which waits in Mews. Keep the band silent there.

- - - - - - - - - - - - - - - - - - - - - - - - - - - - - - - - - - - - - - - -

No. 2 Guilds
Wait      In Abbey Street, 30 m in, behind No. 1 Pipers.
10:29:50  Step off at your own pace, 60 m/min.
10:30:20  Turn onto the route, and march at 60 m/min.
          Follow 10 m behind No. 1 Pipers.
10:30:40  Cross the start line.

- - - - - - - - - - - - - - - - - - - - - - - - - - - - - - - - - - - - - - - -

No. 3 Greys
Wait      In Mews, at the junction.
10:30:40  Step off onto the route, and march at 60 m/min.
          Follow 10 m behind No. 2 Guilds.
          They join further on, at Abbey Street, so don't close up.
10:32:20  Cross the start line.
! No. 1 Pipers comes within 80 m of No. 3 Greys, which waits in Mews. Keep the band silent there.

