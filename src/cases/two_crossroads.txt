Procession
4 groups in a column of 280 m, at 60 m/min.
Its head crosses the start line at 10:30:00, and its tail at 10:34:40.

Order of march
==============
No.  Group    Kind      Rank  Length  From head  Waits in
  1  Heralds  walkers      1    50 m        0 m  South Street
  2  Coaches  carriage     2   100 m       60 m  North Street
  3  Guests   walkers      3    60 m      170 m  East Row
  4  Mayors   walkers      4    40 m      240 m  South Street

Assembly map
============
The column marches up the page. One character of a street is 7 m.
B band, H horses, C carriage, W walkers, ! nervous horses

===== START LINE
| ^ |
|   | North Street: 40 m before the start line, 100 of 100 m used
|   +---------------+
|   <CCCCCCCCCCCCCCC|  0 m  No. 2 Coaches
|   +---------------+
| ^ |
|   | South Street: 40 m before the start line, 90 of 90 m used, 3 m wide
|   +-------------+
|   <WWWWWWW      |   0 m  No. 1 Heralds
|   <       WWWWWW|  50 m  No. 4 Mayors
|   +-------------+
| ^ |
|   | East Row: 150 m before the start line, 60 of 60 m used
|   +---------+
|   <WWWWWWWWW|  0 m  No. 3 Guests
|   +---------+
| ^ |
|   | West Row: 150 m before the start line, 0 of 60 m used
| ^ |
|   | Far Lane: 900 m before the start line, 0 of 200 m used
| ^ |

Cue sheet
=========
Step off  Street        Group
10:29:20  South Street  No. 1 Heralds
10:30:20  North Street  No. 2 Coaches
10:30:20  East Row      No. 3 Guests
10:32:30  South Street  No. 4 Mayors

Cue cards
=========

No. 1 Heralds
Wait      In South Street, at the junction.
10:29:20  Step off onto the route, and march at 60 m/min.
          You lead the procession.
10:30:00  Cross the start line.

- - - - - - - - - - - - - - - - - - - - - - - - - - - - - - - - - - - - - - - -

No. 2 Coaches
Wait      In North Street, at the junction.
10:30:20  Step off onto the route, and march at 60 m/min.
          Follow 10 m behind No. 1 Heralds.
10:31:00  Cross the start line.

- - - - - - - - - - - - - - - - - - - - - - - - - - - - - - - - - - - - - - - -

No. 3 Guests
Wait      In East Row, at the junction.
10:30:20  Step off onto the route, and march at 60 m/min.
          Follow 10 m behind No. 2 Coaches.
          They join further on, at North Street, so don't close up.
10:32:50  Cross the start line.

- - - - - - - - - - - - - - - - - - - - - - - - - - - - - - - - - - - - - - - -

No. 4 Mayors
Wait      In South Street, 50 m in, behind No. 1 Heralds.
10:32:30  Step off at your own pace, 60 m/min.
10:33:20  Turn onto the route, and march at 60 m/min.
          Follow 10 m behind No. 3 Guests.
10:34:00  Cross the start line.

