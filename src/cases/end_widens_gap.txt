Procession
2 groups in a column of 120 m, at 60 m/min.
Its head crosses the start line at 10:30:00, and its tail at 10:32:00.
Its pace is set to clear the start line by 10:32:00.

Order of march
==============
No.  Group   Kind     Rank  Length  From head  Waits in
  1  Pipers  band        1    38 m        0 m  Abbey Street
  2  Guests  walkers     2    80 m       40 m  Abbey Street

Assembly map
============
The column marches up the page. One character of a street is 4 m.
B band, H horses, C carriage, W walkers, ! nervous horses

===== START LINE
| ^ |
|   | Abbey Street: 30 m before the start line, 118 of 120 m used
|   +------------------------------+
|   <BBBBBBBBB                     |   0 m  No. 1 Pipers
|   <         WWWWWWWWWWWWWWWWWWWW |  38 m  No. 2 Guests
|   +------------------------------+
| ^ |

Cue sheet
=========
Step off  Street        Group
10:29:30  Abbey Street  No. 1 Pipers
10:29:39  Abbey Street  No. 2 Guests

Cue cards
=========

No. 1 Pipers
Wait      In Abbey Street, at the junction.
10:29:30  Step off onto the route, and march at 60 m/min.
          You lead the procession.
10:30:00  Cross the start line.

- - - - - - - - - - - - - - - - - - - - - - - - - - - - - - - - - - - - - - - -

No. 2 Guests
Wait      In Abbey Street, 38 m in, behind No. 1 Pipers.
10:29:39  Step off at your own pace, 75 m/min.
10:30:10  Turn onto the route, and march at 60 m/min.
          Follow 2 m behind No. 1 Pipers.
10:30:40  Cross the start line.

