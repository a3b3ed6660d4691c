Procession
3 groups in a column of 180 m, at 36 m/min.
Its head crosses the start line at 23:58:00, and its tail at 00:03:00 (1 day after).
Its pace is set to clear the start line by 00:03:00 (1 day after).

Order of march
==============
No.  Group   Kind      Rank  Length  From head  Waits in
  1  Pipers  band         1    35 m        0 m  Abbey Street
  2  Guests  walkers      2    90 m       45 m  Abbey Street
  3  Coach   carriage     3    35 m      145 m  Abbey Street

Assembly map
============
The column marches up the page. One character of a street is 7 m.
B band, H horses, C carriage, W walkers, ! nervous horses

===== START LINE
| ^ |
|   | Abbey Street: 40 m before the start line, 160 of 200 m used
|   +-----------------------------+
|   <BBBBB                        |    0 m  No. 1 Pipers
|   <     WWWWWWWWWWWW            |   35 m  No. 2 Guests
|   <                 CCCCC       |  125 m  No. 3 Coach
|   +-----------------------------+
| ^ |

Cue sheet
=========
Step off  Street        Group
23:56:53  Abbey Street  No. 1 Pipers
23:57:35  Abbey Street  No. 2 Guests
23:59:07  Abbey Street  No. 3 Coach

Cue cards
=========

No. 1 Pipers
Wait      In Abbey Street, at the junction.
23:56:53  Step off onto the route, and march at 36 m/min.
          You lead the procession.
23:58:00  Cross the start line.

- - - - - - - - - - - - - - - - - - - - - - - - - - - - - - - - - - - - - - - -

No. 2 Guests
Wait      In Abbey Street, 35 m in, behind No. 1 Pipers.
23:57:35  Step off at your own pace, 65 m/min.
23:58:08  Turn onto the route, and march at 36 m/min.
          Follow 10 m behind No. 1 Pipers.
23:59:15  Cross the start line.

- - - - - - - - - - - - - - - - - - - - - - - - - - - - - - - - - - - - - - - -

No. 3 Coach
Wait                    In Abbey Street, 125 m in, behind No. 2 Guests.
23:59:07                Step off at your own pace, 70 m/min.
00:00:55 (1 day after)  Turn onto the route, and march at 36 m/min.
                        Follow 10 m behind No. 2 Guests.
00:02:01 (1 day after)  Cross the start line.

