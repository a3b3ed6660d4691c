Procession
5 groups in a column of 180 m, at 60 m/min.
Its head crosses the start line at 10:30:00, and its tail at 10:33:00.

Warnings
========
! No. 4 Pipers marches 90 m behind No. 1 Greys, and should be 100 m away.
! No. 5 Drums marches 10 m behind No. 4 Pipers, and should be 150 m away.
! No order that keeps the precedence is better spaced.
! No. 4 Pipers waits 60 m behind No. 1 Greys in Abbey Street. Keep the band silent there.
! No. 5 Drums waits 90 m behind No. 1 Greys in Abbey Street. Keep the band silent there.

Order of march
==============
No.  Group   Kind              Rank  Length  From head  Waits in
  1  Greys   horses (nervous)     1    20 m        0 m  Abbey Street
  2  Mayors  walkers              -    40 m       30 m  Abbey Street
  3  Judges  walkers              -    20 m       80 m  Abbey Street
  4  Pipers  band                 2    30 m      110 m  Abbey Street
  5  Drums   band                 3    30 m      150 m  Abbey Street

Assembly map
============
The column marches up the page. One character of a street is 5 m.
B band, H horses, C carriage, W walkers, ! nervous horses

===== START LINE
| ^ |
|   | Abbey Street: 40 m before the start line, 140 of 160 m used
|   +--------------------------------+
|   <!!!!                            |    0 m  No. 1 Greys
|   <    WWWWWWWW                    |   20 m  No. 2 Mayors
|   <            WWWW                |   60 m  No. 3 Judges
|   <                BBBBBB          |   80 m  No. 4 Pipers
|   <                      BBBBBB    |  110 m  No. 5 Drums
|   +--------------------------------+
| ^ |

Cue sheet
=========
Step off  Street        Group
10:29:20  Abbey Street  No. 1 Greys
10:29:30  Abbey Street  No. 2 Mayors
10:29:48  Abbey Street  No. 3 Judges
10:30:10  Abbey Street  No. 4 Pipers
10:30:27  Abbey Street  No. 5 Drums

Cue cards
=========

No. 1 Greys
Wait      In Abbey Street, at the junction.
10:29:20  Step off onto the route, and march at 60 m/min.
          You lead the procession.
10:30:00  Cross the start line.
! No. 4 Pipers marches 90 m behind No. 1 Greys, and should be 100 m away.
! No. 4 Pipers waits 60 m behind No. 1 Greys in Abbey Street. Keep the band silent there.
! No. 5 Drums waits 90 m behind No. 1 Greys in Abbey Street. Keep the band silent there.

- - - - - - - - - - - - - - - - - - - - - - - - - - - - - - - - - - - - - - - -

No. 2 Mayors
Wait      In Abbey Street, 20 m in, behind No. 1 Greys.
10:29:30  Step off at your own pace, 60 m/min.
10:29:50  Turn onto the route, and march at 60 m/min.
          Follow 10 m behind No. 1 Greys.
10:30:30  Cross the start line.

- - - - - - - - - - - - - - - - - - - - - - - - - - - - - - - - - - - - - - - -

No. 3 Judges
Wait      In Abbey Street, 60 m in, behind No. 2 Mayors.
10:29:48  Step off at your own pace, 70 m/min.
10:30:40  Turn onto the route, and march at 60 m/min.
          Follow 10 m behind No. 2 Mayors.
10:31:20  Cross the start line.

- - - - - - - - - - - - - - - - - - - - - - - - - - - - - - - - - - - - - - - -

No. 4 Pipers
Wait      In Abbey Street, 80 m in, behind No. 3 Judges.
10:30:10  Step off at your own pace, 80 m/min.
10:31:10  Turn onto the route, and march at 60 m/min.
          Follow 10 m behind No. 3 Judges.
10:31:50  Cross the start line.
! No. 4 Pipers marches 90 m behind No. 1 Greys, and should be 100 m away.
! No. 5 Drums marches 10 m behind No. 4 Pipers, and should be 150 m away.
! No. 4 Pipers waits 60 m behind No. 1 Greys in Abbey Street. Keep the band silent there.

- - - - - - - - - - - - - - - - - - - - - - - - - - - - - - - - - - - - - - - -

No. 5 Drums
Wait      In Abbey Street, 110 m in, behind No. 4 Pipers.
10:30:27  Step off at your own pace, 80 m/min.
10:31:50  Turn onto the route, and march at 60 m/min.
          Follow 10 m behind No. 4 Pipers.
10:32:30  Cross the start line.
! No. 5 Drums marches 10 m behind No. 4 Pipers, and should be 150 m away.
! No. 5 Drums waits 90 m behind No. 1 Greys in Abbey Street. Keep the band silent there.

