Procession
2 groups in a column of 160 m, at 60 m/min.
Its head crosses the start line at 10:30:00, and its tail at 10:32:40.

Order of march
==============
No.  Group    Kind      Rank  Length  From head  Waits in
  1  Heralds  walkers      -    50 m        0 m  South Street
  2  Coaches  carriage     -   100 m       60 m  North Street

Assembly map
============
The column marches up the page. One character of a street is 4 m.
B band, H horses, C carriage, W walkers, ! nervous horses

===== START LINE
| ^ |
|   | North Street: 40 m before the start line, 100 of 100 m used
|   +-------------------------+
|   <CCCCCCCCCCCCCCCCCCCCCCCCC|  0 m  No. 2 Coaches
|   +-------------------------+
| ^ |
|   | South Street: 40 m before the start line, 50 of 100 m used, 3 m wide
|   +-------------------------+
|   <WWWWWWWWWWWW             |  0 m  No. 1 Heralds
|   +-------------------------+
| ^ |
|   | Far Lane: 900 m before the start line, 0 of 100 m used
| ^ |

Cue sheet
=========
Step off  Street        Group
10:29:20  South Street  No. 1 Heralds
10:30:20  North Street  No. 2 Coaches

Cue cards
=========

No. 1 Heralds
Wait      In South Street, at the junction.
10:29:20  Step off onto the route, and march at 60 m/min.
          You lead the procession.
10:30:00  Cross the start line.

- - - - - - - - - - - - - - - - - - - - - - - - - - - - - - - - - - - - - - - -

No. 2 Coaches
Wait      In North Street, at the junction.
10:30:20  Step off onto the route, and march at 60 m/min.
          Follow 10 m behind No. 1 Heralds.
10:31:00  Cross the start line.

