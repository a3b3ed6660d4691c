Procession
4 groups in a column of 275 m, at 51 m/min.
Its head crosses the start line at 10:30:15, and its tail at 10:35:38.
Its pace is set to clear the start line by 10:35:40.

Order of march
==============
No.  Group     Kind     Rank  Length  From head  Waits in
  1  Police    horses      1    20 m        0 m  Abbey Street
  2  Guilds    walkers     2   130 m       30 m  Abbey Street
  3  Heralds   walkers     3    15 m      170 m  Orchard Lane
  4  Veterans  walkers     4    80 m      195 m  Orchard Lane

Assembly map
============
The column marches up the page. One character of a street is 5 m.
B band, H horses, C carriage, W walkers, ! nervous horses

===== START LINE
| ^ |
|   | Abbey Street: 40 m before the start line, 150 of 150 m used
|   +------------------------------+
|   <HHHH                          |   0 m  No. 1 Police
|   <    WWWWWWWWWWWWWWWWWWWWWWWWWW|  20 m  No. 2 Guilds
|   +------------------------------+
| ^ |
|   | Orchard Lane: 220 m before the start line, 95 of 100 m used
|   +--------------------+
|   <WWW                 |   0 m  No. 3 Heralds
|   <   WWWWWWWWWWWWWWWW |  15 m  No. 4 Veterans
|   +--------------------+
| ^ |

Cue sheet
=========
Step off  Street        Group
10:29:16  Orchard Lane  No. 3 Heralds
10:29:27  Abbey Street  No. 1 Police
10:29:31  Orchard Lane  No. 4 Veterans
10:29:47  Abbey Street  No. 2 Guilds

Cue cards
=========

No. 1 Police
Wait      In Abbey Street, at the junction.
10:29:27  Step off onto the route, and march at 51 m/min.
          You lead the procession.
10:30:15  Cross the start line.

- - - - - - - - - - - - - - - - - - - - - - - - - - - - - - - - - - - - - - - -

No. 2 Guilds
Wait      In Abbey Street, 20 m in, behind No. 1 Police.
10:29:47  Step off at your own pace, 75 m/min.
10:30:03  Turn onto the route, and march at 51 m/min.
          Follow 10 m behind No. 1 Police.
10:30:50  Cross the start line.

- - - - - - - - - - - - - - - - - - - - - - - - - - - - - - - - - - - - - - - -

No. 3 Heralds
Wait      In Orchard Lane, at the junction.
10:29:16  Step off onto the route, and march at 51 m/min.
          Follow 10 m behind No. 2 Guilds.
          They join further on, at Abbey Street, so don't close up.
10:33:35  Cross the start line.

- - - - - - - - - - - - - - - - - - - - - - - - - - - - - - - - - - - - - - - -

No. 4 Veterans
Wait      In Orchard Lane, 15 m in, behind No. 3 Heralds.
10:29:31  Step off at your own pace, 65 m/min.
10:29:45  Turn onto the route, and march at 51 m/min.
          Follow 10 m behind No. 3 Heralds.
10:34:04  Cross the start line.

