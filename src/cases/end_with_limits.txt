Procession
3 groups in a column of 140 m, at 47 m/min.
Its head crosses the start line at 09:00:00, and its tail at 09:02:58.
Its pace is set to clear the start line by 09:03:00.

Warnings
========
! No. 2 Coach marches 10 m behind No. 1 Pipers, and should be 100 m away.
! No order that keeps the precedence is better spaced.
! No. 1 Pipers comes within 60 m of No. 2 Coach, which waits in Mews. Keep the band silent there.

Order of march
==============
No.  Group   Kind                Rank  Length  From head  Waits in
  1  Pipers  band                   1    35 m        0 m  Abbey Street
  2  Coach   carriage (nervous)     2    25 m       45 m  Mews
  3  Escort  horses                 3    60 m       80 m  Mews

Assembly map
============
The column marches up the page. One character of a street is 7 m.
B band, H horses, C carriage, W walkers, ! nervous horses

===== START LINE
| ^ |
|   | Abbey Street: 40 m before the start line, 35 of 200 m used
|   +-----------------------------+
|   <BBBBB                        |  0 m  No. 1 Pipers
|   +-----------------------------+
| ^ |
|   | Mews: 100 m before the start line, 85 of 90 m used
|   +-------------+
|   <!!!          |   0 m  No. 2 Coach
|   <   HHHHHHHHH |  25 m  No. 3 Escort
|   +-------------+
| ^ |

Cue sheet
=========
Step off  Street        Group
08:58:49  Mews          No. 2 Coach
08:59:08  Abbey Street  No. 1 Pipers
08:59:21  Mews          No. 3 Escort

Cue cards
=========

No. 1 Pipers
Wait      In Abbey Street, at the junction.
08:59:08  Step off onto the route, and march at 47 m/min.
          You lead the procession.
09:00:00  Cross the start line.
! No. 2 Coach marches 10 m behind No. 1 Pipers, and should be 100 m away.
! No. 1 Pipers comes within 60 m of No. 2 Coach, which waits in Mews. Keep the band silent there.

- - - - - - - - - - - - - - - - - - - - - - - - - - - - - - - - - - - - - - - -

No. 2 Coach
Wait      In Mews, at the junction.
08:58:49  Step off onto the route, and march at 47 m/min.
          Follow 10 m behind No. 1 Pipers.
          They join further on, at Abbey Street, so don't close up.
09:00:57  Cross the start line.
! No. 2 Coach marches 10 m behind No. 1 Pipers, and should be 100 m away.
! No. 1 Pipers comes within 60 m of No. 2 Coach, which waits in Mews. Keep the band silent there.

- - - - - - - - - - - - - - - - - - - - - - - - - - - - - - - - - - - - - - - -

No. 3 Escort
Wait      In Mews, 25 m in, behind No. 2 Coach.
08:59:21  Step off at your own pace, 120 m/min.
08:59:34  Turn onto the route, and march at 47 m/min.
          Follow 10 m behind No. 2 Coach.
09:01:42  Cross the start line.

