Procession
4 groups in a column of 148 m, at 60 m/min.
Its head crosses the start line at 10:30:00, and its tail at 10:32:28.

Warnings
========
! No. 3 Greys marches 62 m behind No. 1 Pipers, and should be 100 m away.
! No. 4 Drums marches 93 m behind No. 1 Pipers, and should be 150 m away.
! No. 4 Drums marches 1 m behind No. 3 Greys, and should be 100 m away.
! No order that keeps the precedence is better spaced.
! No. 3 Greys comes within 90 m of No. 4 Drums, which waits in Abbey Street. Keep the band silent there.
! No. 1 Pipers comes within 70 m of No. 3 Greys, which waits in Mews. Keep the band silent there.
! A gap of 1 m is under two seconds' march, so groups may have to check their step.

Order of march
==============
No.  Group   Kind              Rank  Length  From head  Waits in
  1  Pipers  band                 1    30 m        0 m  Abbey Street
  2  Guilds  walkers              2    60 m       31 m  Abbey Street
  3  Greys   horses (nervous)     3    30 m       92 m  Mews
  4  Drums   band                 4    25 m      123 m  Abbey Street

Assembly map
============
The column marches up the page. One character of a street is 4 m.
B band, H horses, C carriage, W walkers, ! nervous horses

===== START LINE
| ^ |
|   | Abbey Street: 20 m before the start line, 115 of 115 m used
|   +-----------------------------+
|   <BBBBBBB                      |   0 m  No. 1 Pipers
|   <       WWWWWWWWWWWWWWW       |  30 m  No. 2 Guilds
|   <                      BBBBBBB|  90 m  No. 4 Drums
|   +-----------------------------+
| ^ |
|   | Mews: 90 m before the start line, 30 of 30 m used
|   +--------+
|   <!!!!!!!!|  0 m  No. 3 Greys
|   +--------+
| ^ |

Cue sheet
=========
Step off  Street        Group
10:29:40  Abbey Street  No. 1 Pipers
10:29:41  Abbey Street  No. 2 Guilds
10:30:02  Mews          No. 3 Greys
10:30:35  Abbey Street  No. 4 Drums

Cue cards
=========

No. 1 Pipers
Wait      In Abbey Street, at the junction.
10:29:40  Step off onto the route, and march at 60 m/min.
          You lead the procession.
10:30:00  Cross the start line.
! No. 3 Greys marches 62 m behind No. 1 Pipers, and should be 100 m away.
! No. 4 Drums marches 93 m behind No. 1 Pipers, and should be 150 m away.
! No. 1 Pipers comes within 70 m of No. 3 Greys, which waits in Mews. Keep the band silent there.

- - - - - - - - - - - - - - - - - - - - - - - - - - - - - - - - - - - - - - - -

No. 2 Guilds
Wait      In Abbey Street, 30 m in, behind No. 1 Pipers.
10:29:41  Step off at your own pace, 60 m/min.
10:30:11  Turn onto the route, and march at 60 m/min.
          Follow 1 m behind No. 1 Pipers.
10:30:31  Cross the start line.

- - - - - - - - - - - - - - - - - - - - - - - - - - - - - - - - - - - - - - - -

No. 3 Greys
Wait      In Mews, at the junction.
10:30:02  Step off onto the route, and march at 60 m/min.
          Follow 1 m behind No. 2 Guilds.
          They join further on, at Abbey Street, so don't close up.
10:31:32  Cross the start line.
! No. 3 Greys marches 62 m behind No. 1 Pipers, and should be 100 m away.
! No. 4 Drums marches 1 m behind No. 3 Greys, and should be 100 m away.
! No. 3 Greys comes within 90 m of No. 4 Drums, which waits in Abbey Street. Keep the band silent there.
! No. 1 Pipers comes within 70 m of No. 3 Greys, which waits in Mews. Keep the band silent there.

- - - - - - - - - - - - - - - - - - - - - - - - - - - - - - - - - - - - - - - -

No. 4 Drums
Wait      In Abbey Street, 90 m in, behind No. 2 Guilds.
10:30:35  Step off at your own pace, 80 m/min.
10:31:43  Turn onto the route, and march at 60 m/min.
          Follow 1 m behind No. 3 Greys.
10:32:03  Cross the start line.
! No. 4 Drums marches 93 m behind No. 1 Pipers, and should be 150 m away.
! No. 4 Drums marches 1 m behind No. 3 Greys, and should be 100 m away.
! No. 3 Greys comes within 90 m of No. 4 Drums, which waits in Abbey Street. Keep the band silent there.

