Procession
3 groups in a column of 180 m, at 45 m/min.
Its head crosses the start line at 10:30:00, and its tail at 10:34:00.
Its pace is set to clear the start line by 10:34:00.

Order of march
==============
No.  Group   Kind      Rank  Length  From head  Waits in
  1  Pipers  band         1    35 m        0 m  Abbey Street
  2  Guests  walkers      2    90 m       45 m  Abbey Street
  3  Coach   carriage     3    35 m      145 m  Abbey Street

Assembly map
============
The column marches up the page. One character of a street is 7 m.
B band, H horses, C carriage, W walkers, ! nervous horses

===== START LINE
| ^ |
|   | Abbey Street: 40 m before the start line, 160 of 200 m used
|   +-----------------------------+
|   <BBBBB                        |    0 m  No. 1 Pipers
|   <     WWWWWWWWWWWW            |   35 m  No. 2 Guests
|   <                 CCCCC       |  125 m  No. 3 Coach
|   +-----------------------------+
| ^ |

Cue sheet
=========
Step off  Street        Group
10:29:06  Abbey Street  No. 1 Pipers
10:29:33  Abbey Street  No. 2 Guests
10:30:32  Abbey Street  No. 3 Coach

Cue cards
=========

No. 1 Pipers
Wait      In Abbey Street, at the junction.
10:29:06  Step off onto the route, and march at 45 m/min.
          You lead the procession.
10:30:00  Cross the start line.

- - - - - - - - - - - - - - - - - - - - - - - - - - - - - - - - - - - - - - - -

No. 2 Guests
Wait      In Abbey Street, 35 m in, behind No. 1 Pipers.
10:29:33  Step off at your own pace, 65 m/min.
10:30:06  Turn onto the route, and march at 45 m/min.
          Follow 10 m behind No. 1 Pipers.
10:31:00  Cross the start line.

- - - - - - - - - - - - - - - - - - - - - - - - - - - - - - - - - - - - - - - -

No. 3 Coach
Wait      In Abbey Street, 125 m in, behind No. 2 Guests.
10:30:32  Step off at your own pace, 70 m/min.
10:32:20  Turn onto the route, and march at 45 m/min.
          Follow 10 m behind No. 2 Guests.
10:33:13  Cross the start line.

