Procession
3 groups in a column of 270 m, at 60 m/min.
Its head crosses the start line at 10:30:00, and its tail at 10:34:30.

Order of march
==============
No.  Group   Kind              Rank  Length  From head  Waits in
  1  Pipers  band                 1    30 m        0 m  Long Acre
  2  Guilds  walkers              2   200 m       40 m  Long Acre
  3  Greys   horses (nervous)     3    20 m      250 m  Long Acre

Assembly map
============
The column marches up the page. One character of a street is 10 m.
B band, H horses, C carriage, W walkers, ! nervous horses

===== START LINE
| ^ |
|   | Bell Yard: 20 m before the start line, 0 of 20 m used
| ^ |
|   | Long Acre: 200 m before the start line, 250 of 300 m used
|   +------------------------------+
|   <BBB                           |    0 m  No. 1 Pipers
|   <   WWWWWWWWWWWWWWWWWWWW       |   30 m  No. 2 Guilds
|   <                       !!     |  230 m  No. 3 Greys
|   +------------------------------+
| ^ |

Cue sheet
=========
Step off  Street     Group
10:26:40  Long Acre  No. 1 Pipers
10:26:50  Long Acre  No. 2 Guilds
10:28:32  Long Acre  No. 3 Greys

Cue cards
=========

No. 1 Pipers
Wait      In Long Acre, at the junction.
10:26:40  Step off onto the route, and march at 60 m/min.
          You lead the procession.
10:30:00  Cross the start line.

- - - - - - - - - - - - - - - - - - - - - - - - - - - - - - - - - - - - - - - -

No. 2 Guilds
Wait      In Long Acre, 30 m in, behind No. 1 Pipers.
10:26:50  Step off at your own pace, 60 m/min.
10:27:20  Turn onto the route, and march at 60 m/min.
          Follow 10 m behind No. 1 Pipers.
10:30:40  Cross the start line.

- - - - - - - - - - - - - - - - - - - - - - - - - - - - - - - - - - - - - - - -

No. 3 Greys
Wait      In Long Acre, 230 m in, behind No. 2 Guilds.
10:28:32  Step off at your own pace, 100 m/min.
10:30:50  Turn onto the route, and march at 60 m/min.
          Follow 10 m behind No. 2 Guilds.
10:34:10  Cross the start line.

