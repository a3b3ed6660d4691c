Midnight Progress
4 groups in a column of 230 m, at 65 m/min.
Its head crosses the start line at 00:01:00, and its tail at 00:04:32.

Order of march
==============
No.  Group      Kind      Rank  Length  From head  Waits in
  1  Pipers     band         -    35 m        0 m  Abbey Street
  2  Guests     walkers      2   120 m       45 m  Abbey Street
  3  Outriders  horses       -    20 m      175 m  Abbey Street
  4  Coach      carriage     1    25 m      205 m  Abbey Street

Assembly map
============
The column marches up the page. One character of a street is 7 m.
B band, H horses, C carriage, W walkers, ! nervous horses

===== START LINE
| ^ |
|   | Abbey Street: 90 m before the start line, 200 of 200 m used
|   +-----------------------------+
|   <BBBBB                        |    0 m  No. 1 Pipers
|   <     WWWWWWWWWWWWWWWWW       |   35 m  No. 2 Guests
|   <                      HHH    |  155 m  No. 3 Outriders
|   <                         CCCC|  175 m  No. 4 Coach
|   +-----------------------------+
| ^ |

Cue sheet
=========
Step off                 Street        Group
23:59:36 (1 day before)  Abbey Street  No. 1 Pipers
23:59:45 (1 day before)  Abbey Street  No. 2 Guests
00:00:16                 Abbey Street  No. 3 Outriders
00:00:16                 Abbey Street  No. 4 Coach

Cue cards
=========

No. 1 Pipers
Wait                     In Abbey Street, at the junction.
23:59:36 (1 day before)  Step off onto the route, and march at 65 m/min.
                         You lead the procession.
00:01:00                 Cross the start line.

- - - - - - - - - - - - - - - - - - - - - - - - - - - - - - - - - - - - - - - -

No. 2 Guests
Wait                     In Abbey Street, 35 m in, behind No. 1 Pipers.
23:59:45 (1 day before)  Step off at your own pace, 65 m/min.
00:00:18                 Turn onto the route, and march at 65 m/min.
                         Follow 10 m behind No. 1 Pipers.
00:01:41                 Cross the start line.

- - - - - - - - - - - - - - - - - - - - - - - - - - - - - - - - - - - - - - - -

No. 3 Outriders
Wait      In Abbey Street, 155 m in, behind No. 2 Guests.
00:00:16  Step off early to let out those behind you, at about 76.3 m/min.
00:02:18  Turn onto the route, and march at 65 m/min.
          Follow 10 m behind No. 2 Guests.
00:03:41  Cross the start line.

- - - - - - - - - - - - - - - - - - - - - - - - - - - - - - - - - - - - - - - -

No. 4 Coach
Wait      In Abbey Street, 175 m in, behind No. 3 Outriders.
00:00:16  Step off at your own pace, 70 m/min.
00:02:46  Turn onto the route, and march at 65 m/min.
          Follow 10 m behind No. 3 Outriders.
00:04:09  Cross the start line.

