Silver Jubilee Procession
14 groups in a column of 775 m, at 65 m/min.
Its head crosses the start line at 10:30:00, and its tail at 10:41:55.

Order of march
==============
No.  Group               Kind                Rank  Length  From head  Waits in
  1  Mounted Police      horses                 -    20 m        0 m  Abbey Street
  2  Band of the Guards  band                   -    45 m       30 m  Abbey Street
  3  City Guilds         walkers                5   130 m       85 m  Chandlers Row
  4  Pipes and Drums     band                   -    35 m      225 m  Abbey Street
  5  Veterans            walkers                5    80 m      270 m  Orchard Lane
  6  Young Greys         horses (nervous)       5    30 m      360 m  Palace Mews
  7  Mayors              walkers                4    50 m      400 m  Abbey Street
  8  Judges              walkers                4    30 m      460 m  Palace Mews
  9  Naval Band          band                   -    40 m      500 m  Abbey Street
 10  Ambassadors         carriage               3    70 m      550 m  Orchard Lane
 11  The Duke's Landau   carriage               2    15 m      630 m  Orchard Lane
 12  Heralds             walkers                -    15 m      655 m  Orchard Lane
 13  The State Coach     carriage (nervous)     1    25 m      680 m  Palace Mews
 14  Sovereign's Escort  horses                 -    60 m      715 m  Palace Mews

Assembly map
============
The column marches up the page. One character of a street is 7 m.
B band, H horses, C carriage, W walkers, ! nervous horses

===== START LINE
| ^ |
|   | Abbey Street: 40 m before the start line, 190 of 200 m used
|   +-----------------------------+
|   <HH                           |    0 m  No. 1 Mounted Police
|   <  BBBBBBB                    |   20 m  No. 2 Band of the Guards
|   <         BBBBB               |   65 m  No. 4 Pipes and Drums
|   <              WWWWWWW        |  100 m  No. 7 Mayors
|   <                     BBBBBB  |  150 m  No. 9 Naval Band
|   +-----------------------------+
| ^ |
|   | Chandlers Row: 130 m before the start line, 130 of 140 m used, 3 m wide, admits band, walkers
|   +--------------------+
|   <WWWWWWWWWWWWWWWWWW  |  0 m  No. 3 City Guilds
|   +--------------------+
| ^ |
|   | Palace Mews: 180 m before the start line, 145 of 150 m used, 6 m wide
|   +----------------------+
|   <!!!!                  |   0 m  No. 6 Young Greys
|   <    WWWW              |  30 m  No. 8 Judges
|   <        !!!!          |  60 m  No. 13 The State Coach
|   <            HHHHHHHH  |  85 m  No. 14 Sovereign's Escort
|   +----------------------+
| ^ |
|   | Orchard Lane: 220 m before the start line, 180 of 190 m used
|   +----------------------------+
|   <WWWWWWWWWWW                 |    0 m  No. 5 Veterans
|   <           CCCCCCCCCC       |   80 m  No. 10 Ambassadors
|   <                     CC     |  150 m  No. 11 The Duke's Landau
|   <                       WW   |  165 m  No. 12 Heralds
|   +----------------------------+
| ^ |
|   | Lane 1: 700 m before the start line, 0 of 200 m used
| ^ |
|   | Lane 2: 800 m before the start line, 0 of 200 m used
| ^ |
|   | Lane 3: 900 m before the start line, 0 of 200 m used
| ^ |

Cue sheet
=========
Step off  Street         Group
10:29:18  Chandlers Row  No. 3 City Guilds
10:29:23  Abbey Street   No. 1 Mounted Police
10:29:36  Abbey Street   No. 2 Band of the Guards
10:30:46  Orchard Lane   No. 5 Veterans
10:32:01  Abbey Street   No. 4 Pipes and Drums
10:32:46  Palace Mews    No. 6 Young Greys
10:33:52  Palace Mews    No. 8 Judges
10:34:06  Abbey Street   No. 7 Mayors
10:34:16  Orchard Lane   No. 10 Ambassadors
10:34:29  Orchard Lane   No. 11 The Duke's Landau
10:34:29  Orchard Lane   No. 12 Heralds
10:35:21  Abbey Street   No. 9 Naval Band
10:36:49  Palace Mews    No. 13 The State Coach
10:37:30  Palace Mews    No. 14 Sovereign's Escort

Cue cards
=========

No. 1 Mounted Police
Wait      In Abbey Street, at the junction.
10:29:23  Step off onto the route, and march at 65 m/min.
          You lead the procession.
10:30:00  Cross the start line.

- - - - - - - - - - - - - - - - - - - - - - - - - - - - - - - - - - - - - - - -

No. 2 Band of the Guards
Wait      In Abbey Street, 20 m in, behind No. 1 Mounted Police.
10:29:36  Step off at your own pace, 88 m/min.
10:29:50  Turn onto the route, and march at 65 m/min.
          Follow 10 m behind No. 1 Mounted Police.
10:30:27  Cross the start line.

- - - - - - - - - - - - - - - - - - - - - - - - - - - - - - - - - - - - - - - -

No. 3 City Guilds
Wait      In Chandlers Row, at the junction.
10:29:18  Step off onto the route, and march at 65 m/min.
          Follow 10 m behind No. 2 Band of the Guards.
          They join further on, at Abbey Street, so don't close up.
10:31:18  Cross the start line.

- - - - - - - - - - - - - - - - - - - - - - - - - - - - - - - - - - - - - - - -

No. 4 Pipes and Drums
Wait      In Abbey Street, 65 m in, behind No. 2 Band of the Guards.
10:32:01  Step off at your own pace, 80 m/min.
10:32:50  Turn onto the route, and march at 65 m/min.
          Follow 10 m behind No. 3 City Guilds.
10:33:27  Cross the start line.

- - - - - - - - - - - - - - - - - - - - - - - - - - - - - - - - - - - - - - - -

No. 5 Veterans
Wait      In Orchard Lane, at the junction.
10:30:46  Step off onto the route, and march at 65 m/min.
          Follow 10 m behind No. 4 Pipes and Drums.
          They join further on, at Abbey Street, so don't close up.
10:34:09  Cross the start line.

- - - - - - - - - - - - - - - - - - - - - - - - - - - - - - - - - - - - - - - -

No. 6 Young Greys
Wait      In Palace Mews, at the junction.
10:32:46  Step off onto the route, and march at 65 m/min.
          Follow 10 m behind No. 5 Veterans.
10:35:32  Cross the start line.

- - - - - - - - - - - - - - - - - - - - - - - - - - - - - - - - - - - - - - - -

No. 7 Mayors
Wait      In Abbey Street, 100 m in, behind No. 4 Pipes and Drums.
10:34:06  Step off at your own pace, 70 m/min.
10:35:32  Turn onto the route, and march at 65 m/min.
          Follow 10 m behind No. 6 Young Greys.
10:36:09  Cross the start line.

- - - - - - - - - - - - - - - - - - - - - - - - - - - - - - - - - - - - - - - -

No. 8 Judges
Wait      In Palace Mews, 30 m in, behind No. 6 Young Greys.
10:33:52  Step off at your own pace, 70 m/min.
10:34:18  Turn onto the route, and march at 65 m/min.
          Follow 10 m behind No. 7 Mayors.
          They join further on, at Abbey Street, so don't close up.
10:37:04  Cross the start line.

- - - - - - - - - - - - - - - - - - - - - - - - - - - - - - - - - - - - - - - -

No. 9 Naval Band
Wait      In Abbey Street, 150 m in, behind No. 7 Mayors.
10:35:21  Step off at your own pace, 88 m/min.
10:37:04  Turn onto the route, and march at 65 m/min.
          Follow 10 m behind No. 8 Judges.
10:37:41  Cross the start line.

- - - - - - - - - - - - - - - - - - - - - - - - - - - - - - - - - - - - - - - -

No. 10 Ambassadors
Wait      In Orchard Lane, 80 m in, behind No. 5 Veterans.
10:34:16  Step off at your own pace, 100 m/min.
10:35:04  Turn onto the route, and march at 65 m/min.
          Follow 10 m behind No. 9 Naval Band.
          They join further on, at Abbey Street, so don't close up.
10:38:27  Cross the start line.

- - - - - - - - - - - - - - - - - - - - - - - - - - - - - - - - - - - - - - - -

No. 11 The Duke's Landau
Wait      In Orchard Lane, 150 m in, behind No. 10 Ambassadors.
10:34:29  Step off early to let out those behind you, at about 83 m/min.
10:36:18  Turn onto the route, and march at 65 m/min.
          Follow 10 m behind No. 10 Ambassadors.
10:39:41  Cross the start line.

- - - - - - - - - - - - - - - - - - - - - - - - - - - - - - - - - - - - - - - -

No. 12 Heralds
Wait      In Orchard Lane, 165 m in, behind No. 11 The Duke's Landau.
10:34:29  Step off at your own pace, 75 m/min.
10:36:41  Turn onto the route, and march at 65 m/min.
          Follow 10 m behind No. 11 The Duke's Landau.
10:40:04  Cross the start line.

- - - - - - - - - - - - - - - - - - - - - - - - - - - - - - - - - - - - - - - -

No. 13 The State Coach
Wait      In Palace Mews, 60 m in, behind No. 8 Judges.
10:36:49  Step off at your own pace, 70 m/min.
10:37:41  Turn onto the route, and march at 65 m/min.
          Follow 10 m behind No. 12 Heralds.
10:40:27  Cross the start line.

- - - - - - - - - - - - - - - - - - - - - - - - - - - - - - - - - - - - - - - -

No. 14 Sovereign's Escort
Wait      In Palace Mews, 85 m in, behind No. 13 The State Coach.
10:37:30  Step off at your own pace, 120 m/min.
10:38:13  Turn onto the route, and march at 65 m/min.
          Follow 10 m behind No. 13 The State Coach.
10:41:00  Cross the start line.

