Procession
3 groups in a column of 125 m, at 60 m/min.
Its head crosses the start line at 10:30:00, and its tail at 10:32:05.

Order of march
==============
No.  Group    Kind      Rank  Length  From head  Waits in
  1  Heralds  walkers      1    20 m        0 m  Bell Yard
  2  Coach    carriage     2    25 m       30 m  Long Acre
  3  Guests   walkers      3    60 m       65 m  Bell Yard

Assembly map
============
The column marches up the page. One character of a street is 3 m.
B band, H horses, C carriage, W walkers, ! nervous horses

===== START LINE
| ^ |
|   | Bell Yard: 40 m before the start line, 80 of 80 m used, 3 m wide
|   +---------------------------+
|   <WWWWWW                     |   0 m  No. 1 Heralds
|   <      WWWWWWWWWWWWWWWWWWWWW|  20 m  No. 3 Guests
|   +---------------------------+
| ^ |
|   | Long Acre: 120 m before the start line, 25 of 40 m used, 4 m wide
|   +--------------+
|   <CCCCCCCC      |  0 m  No. 2 Coach
|   +--------------+
| ^ |

Cue sheet
=========
Step off  Street     Group
10:28:30  Long Acre  No. 2 Coach
10:29:20  Bell Yard  No. 1 Heralds
10:30:05  Bell Yard  No. 3 Guests

Cue cards
=========

No. 1 Heralds
Wait      In Bell Yard, at the junction.
10:29:20  Step off onto the route, and march at 60 m/min.
          You lead the procession.
10:30:00  Cross the start line.

- - - - - - - - - - - - - - - - - - - - - - - - - - - - - - - - - - - - - - - -

No. 2 Coach
Wait      In Long Acre, at the junction.
10:28:30  Step off onto the route, and march at 60 m/min.
          Follow 10 m behind No. 1 Heralds.
          They join further on, at Bell Yard, so don't close up.
10:30:30  Cross the start line.

- - - - - - - - - - - - - - - - - - - - - - - - - - - - - - - - - - - - - - - -

No. 3 Guests
Wait      In Bell Yard, 20 m in, behind No. 1 Heralds.
10:30:05  Step off at your own pace, 60 m/min.
10:30:25  Turn onto the route, and march at 60 m/min.
          Follow 10 m behind No. 2 Coach.
10:31:05  Cross the start line.

