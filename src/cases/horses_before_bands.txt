Procession
5 groups in a column of 270 m, at 60 m/min.
Its head crosses the start line at 10:30:00, and its tail at 10:34:30.

Warnings
========
! No. 5 Drums marches 70 m behind No. 3 Pipers, and should be 150 m away.
! No order that keeps the precedence is better spaced.

Order of march
==============
No.  Group   Kind              Rank  Length  From head  Waits in
  1  Greys   horses (nervous)     1    20 m        0 m  Abbey Street
  2  Guilds  walkers              -   100 m       30 m  Abbey Street
  3  Pipers  band                 2    30 m      140 m  Abbey Street
  4  Mayors  walkers              -    50 m      180 m  Abbey Street
  5  Drums   band                 3    30 m      240 m  Abbey Street

Assembly map
============
The column marches up the page. One character of a street is 8 m.
B band, H horses, C carriage, W walkers, ! nervous horses

===== START LINE
| ^ |
|   | Abbey Street: 40 m before the start line, 230 of 240 m used
|   +------------------------------+
|   <!!                            |    0 m  No. 1 Greys
|   <  WWWWWWWWWWWWW               |   20 m  No. 2 Guilds
|   <               BBB            |  120 m  No. 3 Pipers
|   <                  WWWWWWW     |  150 m  No. 4 Mayors
|   <                         BBB  |  200 m  No. 5 Drums
|   +------------------------------+
| ^ |

Cue sheet
=========
Step off  Street        Group
10:29:20  Abbey Street  No. 1 Greys
10:29:30  Abbey Street  No. 2 Guilds
10:30:10  Abbey Street  No. 3 Pipers
10:30:11  Abbey Street  No. 4 Mayors
10:30:50  Abbey Street  No. 5 Drums

Cue cards
=========

No. 1 Greys
Wait      In Abbey Street, at the junction.
10:29:20  Step off onto the route, and march at 60 m/min.
          You lead the procession.
10:30:00  Cross the start line.

- - - - - - - - - - - - - - - - - - - - - - - - - - - - - - - - - - - - - - - -

No. 2 Guilds
Wait      In Abbey Street, 20 m in, behind No. 1 Greys.
10:29:30  Step off at your own pace, 60 m/min.
10:29:50  Turn onto the route, and march at 60 m/min.
          Follow 10 m behind No. 1 Greys.
10:30:30  Cross the start line.

- - - - - - - - - - - - - - - - - - - - - - - - - - - - - - - - - - - - - - - -

No. 3 Pipers
Wait      In Abbey Street, 120 m in, behind No. 2 Guilds.
10:30:10  Step off at your own pace, 80 m/min.
10:31:40  Turn onto the route, and march at 60 m/min.
          Follow 10 m behind No. 2 Guilds.
10:32:20  Cross the start line.
! No. 5 Drums marches 70 m behind No. 3 Pipers, and should be 150 m away.

- - - - - - - - - - - - - - - - - - - - - - - - - - - - - - - - - - - - - - - -

No. 4 Mayors
Wait      In Abbey Street, 150 m in, behind No. 3 Pipers.
10:30:11  Step off at your own pace, 70 m/min.
10:32:20  Turn onto the route, and march at 60 m/min.
          Follow 10 m behind No. 3 Pipers.
10:33:00  Cross the start line.

- - - - - - - - - - - - - - - - - - - - - - - - - - - - - - - - - - - - - - - -

No. 5 Drums
Wait      In Abbey Street, 200 m in, behind No. 4 Mayors.
10:30:50  Step off at your own pace, 80 m/min.
10:33:20  Turn onto the route, and march at 60 m/min.
          Follow 10 m behind No. 4 Mayors.
10:34:00  Cross the start line.
! No. 5 Drums marches 70 m behind No. 3 Pipers, and should be 150 m away.

