Procession
5 groups in a column of 170 m, at 60 m/min.
Its head crosses the start line at 10:30:00, and its tail at 10:32:50.

Order of march
==============
No.  Group    Kind      Rank  Length  From head  Waits in
  1  Heralds  walkers      1    15 m        0 m  Palace Mews
  2  Pipers   band         2    30 m       25 m  Bell Yard
  3  Coach    carriage     3    25 m       65 m  Palace Mews
  4  Mayors   walkers      4    20 m      100 m  Palace Mews
  5  Escort   horses       5    40 m      130 m  Palace Mews

Assembly map
============
The column marches up the page. One character of a street is 7 m.
B band, H horses, C carriage, W walkers, ! nervous horses

===== START LINE
| ^ |
|   | Bell Yard: 40 m before the start line, 30 of 200 m used, 3 m wide, admits band, walkers
|   +-----------------------------+
|   <BBBB                         |  0 m  No. 2 Pipers
|   +-----------------------------+
| ^ |
|   | Palace Mews: 200 m before the start line, 100 of 100 m used
|   +---------------+
|   <WW             |   0 m  No. 1 Heralds
|   <  CCC          |  15 m  No. 3 Coach
|   <     WWW       |  40 m  No. 4 Mayors
|   <        HHHHHHH|  60 m  No. 5 Escort
|   +---------------+
| ^ |

Cue sheet
=========
Step off  Street       Group
10:26:40  Palace Mews  No. 1 Heralds
10:27:32  Palace Mews  No. 3 Coach
10:27:40  Palace Mews  No. 4 Mayors
10:28:20  Palace Mews  No. 5 Escort
10:29:45  Bell Yard    No. 2 Pipers

Cue cards
=========

No. 1 Heralds
Wait      In Palace Mews, at the junction.
10:26:40  Step off onto the route, and march at 60 m/min.
          You lead the procession.
10:30:00  Cross the start line.

- - - - - - - - - - - - - - - - - - - - - - - - - - - - - - - - - - - - - - - -

No. 2 Pipers
Wait      In Bell Yard, at the junction.
10:29:45  Step off onto the route, and march at 60 m/min.
          Follow 10 m behind No. 1 Heralds.
10:30:25  Cross the start line.

- - - - - - - - - - - - - - - - - - - - - - - - - - - - - - - - - - - - - - - -

No. 3 Coach
Wait      In Palace Mews, 15 m in, behind No. 1 Heralds.
10:27:32  Step off at your own pace, 70 m/min.
10:27:45  Turn onto the route, and march at 60 m/min.
          Follow 10 m behind No. 2 Pipers.
          They join further on, at Bell Yard, so don't close up.
10:31:05  Cross the start line.

- - - - - - - - - - - - - - - - - - - - - - - - - - - - - - - - - - - - - - - -

No. 4 Mayors
Wait      In Palace Mews, 40 m in, behind No. 3 Coach.
10:27:40  Step off at your own pace, 60 m/min.
10:28:20  Turn onto the route, and march at 60 m/min.
          Follow 10 m behind No. 3 Coach.
10:31:40  Cross the start line.

- - - - - - - - - - - - - - - - - - - - - - - - - - - - - - - - - - - - - - - -

No. 5 Escort
Wait      In Palace Mews, 60 m in, behind No. 4 Mayors.
10:28:20  Step off at your own pace, 120 m/min.
10:28:50  Turn onto the route, and march at 60 m/min.
          Follow 10 m behind No. 4 Mayors.
10:32:10  Cross the start line.

