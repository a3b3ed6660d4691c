Procession
1 group in a column of 40 m, at 1 m/min.
Its head crosses the start line at 10:30:00, and its tail at 11:10:00.
Its pace is set to clear the start line by 12:00:00.

Order of march
==============
No.  Group     Kind     Rank  Length  From head  Waits in
  1  Mourners  walkers     -    40 m        0 m  Abbey Street

Assembly map
============
The column marches up the page. One character of a street is 2 m.
B band, H horses, C carriage, W walkers, ! nervous horses

===== START LINE
| ^ |
|   | Abbey Street: 5 m before the start line, 40 of 50 m used
|   +-------------------------+
|   <WWWWWWWWWWWWWWWWWWWW     |  0 m  No. 1 Mourners
|   +-------------------------+
| ^ |

Cue sheet
=========
Step off  Street        Group
10:25:00  Abbey Street  No. 1 Mourners

Cue cards
=========

No. 1 Mourners
Wait      In Abbey Street, at the junction.
10:25:00  Step off onto the route, and march at 1 m/min.
          You lead the procession.
10:30:00  Cross the start line.

