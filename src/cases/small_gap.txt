Procession
2 groups in a column of 56 m, at 60 m/min.
Its head crosses the start line at 10:30:00, and its tail at 10:30:56.

Warnings
========
! A gap of 1 m is under two seconds' march, so groups may have to check their step.

Order of march
==============
No.  Group   Kind      Rank  Length  From head  Waits in
  1  Mayors  walkers      1    40 m        0 m  Abbey Street
  2  Landau  carriage     2    15 m       41 m  Abbey Street

Assembly map
============
The column marches up the page. One character of a street is 2 m.
B band, H horses, C carriage, W walkers, ! nervous horses

===== START LINE
| ^ |
|   | Abbey Street: 30 m before the start line, 55 of 60 m used
|   +------------------------------+
|   <WWWWWWWWWWWWWWWWWWWW          |   0 m  No. 1 Mayors
|   <                    CCCCCCC   |  40 m  No. 2 Landau
|   +------------------------------+
| ^ |

Cue sheet
=========
Step off  Street        Group
10:29:30  Abbey Street  No. 1 Mayors
10:29:47  Abbey Street  No. 2 Landau

Cue cards
=========

No. 1 Mayors
Wait      In Abbey Street, at the junction.
10:29:30  Step off onto the route, and march at 60 m/min.
          You lead the procession.
10:30:00  Cross the start line.

- - - - - - - - - - - - - - - - - - - - - - - - - - - - - - - - - - - - - - - -

No. 2 Landau
Wait      In Abbey Street, 40 m in, behind No. 1 Mayors.
10:29:47  Step off at your own pace, 100 m/min.
10:30:11  Turn onto the route, and march at 60 m/min.
          Follow 1 m behind No. 1 Mayors.
10:30:41  Cross the start line.

