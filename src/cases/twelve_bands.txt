Procession
12 groups in a column of 1,270 m, at 80 m/min.
Its head crosses the start line at 10:30:00, and its tail at 10:45:52.

Warnings
========
! No. 2 Band B marches 50 m behind No. 1 Band A, and should be 150 m away.
! No. 3 Band C marches 50 m behind No. 2 Band B, and should be 150 m away.
! No. 4 Band D marches 50 m behind No. 3 Band C, and should be 150 m away.
! No. 5 Band E marches 50 m behind No. 4 Band D, and should be 150 m away.
! No. 6 Band F marches 50 m behind No. 5 Band E, and should be 150 m away.
! No. 7 Band G marches 50 m behind No. 6 Band F, and should be 150 m away.
! No. 8 Band H marches 50 m behind No. 7 Band G, and should be 150 m away.
! No. 9 Band I marches 50 m behind No. 8 Band H, and should be 150 m away.
! No. 10 Band J marches 50 m behind No. 9 Band I, and should be 150 m away.
! No. 11 Band K marches 50 m behind No. 10 Band J, and should be 150 m away.
! No. 12 Band L marches 50 m behind No. 11 Band K, and should be 150 m away.
! This is the best-spaced order that was found. There were too many to try them all.

Order of march
==============
No.  Group   Kind  Rank  Length  From head  Waits in
  1  Band A  band     -    60 m        0 m  The Mall
  2  Band B  band     -    60 m      110 m  The Mall
  3  Band C  band     -    60 m      220 m  The Mall
  4  Band D  band     -    60 m      330 m  The Mall
  5  Band E  band     -    60 m      440 m  The Mall
  6  Band F  band     -    60 m      550 m  The Mall
  7  Band G  band     -    60 m      660 m  The Mall
  8  Band H  band     -    60 m      770 m  The Mall
  9  Band I  band     -    60 m      880 m  The Mall
 10  Band J  band     -    60 m      990 m  The Mall
 11  Band K  band     -    60 m    1,100 m  The Mall
 12  Band L  band     -    60 m    1,210 m  The Mall

Assembly map
============
The column marches up the page. One character of a street is 23 m.
B band, H horses, C carriage, W walkers, ! nervous horses

===== START LINE
| ^ |
|   | The Mall: 0 m before the start line, 720 of 720 m used
|   +--------------------------------+
|   <BB                              |    0 m  No. 1 Band A
|   <  BBB                           |   60 m  No. 2 Band B
|   <     BB                         |  120 m  No. 3 Band C
|   <       BBB                      |  180 m  No. 4 Band D
|   <          BBB                   |  240 m  No. 5 Band E
|   <             BB                 |  300 m  No. 6 Band F
|   <               BBB              |  360 m  No. 7 Band G
|   <                  BB            |  420 m  No. 8 Band H
|   <                    BBB         |  480 m  No. 9 Band I
|   <                       BBB      |  540 m  No. 10 Band J
|   <                          BB    |  600 m  No. 11 Band K
|   <                            BBBB|  660 m  No. 12 Band L
|   +--------------------------------+
| ^ |

Cue sheet
=========
Step off  Street    Group
10:30:00  The Mall  No. 1 Band A
10:30:37  The Mall  No. 2 Band B
10:31:15  The Mall  No. 3 Band C
10:31:52  The Mall  No. 4 Band D
10:32:30  The Mall  No. 5 Band E
10:33:07  The Mall  No. 6 Band F
10:33:45  The Mall  No. 7 Band G
10:34:22  The Mall  No. 8 Band H
10:35:00  The Mall  No. 9 Band I
10:35:37  The Mall  No. 10 Band J
10:36:15  The Mall  No. 11 Band K
10:36:52  The Mall  No. 12 Band L

Cue cards
=========

No. 1 Band A
Wait      In The Mall, at the junction.
10:30:00  Step off onto the route, and march at 80 m/min.
          You lead the procession.
10:30:00  Cross the start line.
! No. 2 Band B marches 50 m behind No. 1 Band A, and should be 150 m away.

- - - - - - - - - - - - - - - - - - - - - - - - - - - - - - - - - - - - - - - -

No. 2 Band B
Wait      In The Mall, 60 m in, behind No. 1 Band A.
10:30:37  Step off at your own pace, 80 m/min.
10:31:22  Turn onto the route, and march at 80 m/min.
          Follow 50 m behind No. 1 Band A.
10:31:22  Cross the start line.
! No. 2 Band B marches 50 m behind No. 1 Band A, and should be 150 m away.
! No. 3 Band C marches 50 m behind No. 2 Band B, and should be 150 m away.

- - - - - - - - - - - - - - - - - - - - - - - - - - - - - - - - - - - - - - - -

No. 3 Band C
Wait      In The Mall, 120 m in, behind No. 2 Band B.
10:31:15  Step off at your own pace, 80 m/min.
10:32:45  Turn onto the route, and march at 80 m/min.
          Follow 50 m behind No. 2 Band B.
10:32:45  Cross the start line.
! No. 3 Band C marches 50 m behind No. 2 Band B, and should be 150 m away.
! No. 4 Band D marches 50 m behind No. 3 Band C, and should be 150 m away.

- - - - - - - - - - - - - - - - - - - - - - - - - - - - - - - - - - - - - - - -

No. 4 Band D
Wait      In The Mall, 180 m in, behind No. 3 Band C.
10:31:52  Step off at your own pace, 80 m/min.
10:34:07  Turn onto the route, and march at 80 m/min.
          Follow 50 m behind No. 3 Band C.
10:34:07  Cross the start line.
! No. 4 Band D marches 50 m behind No. 3 Band C, and should be 150 m away.
! No. 5 Band E marches 50 m behind No. 4 Band D, and should be 150 m away.

- - - - - - - - - - - - - - - - - - - - - - - - - - - - - - - - - - - - - - - -

No. 5 Band E
Wait      In The Mall, 240 m in, behind No. 4 Band D.
10:32:30  Step off at your own pace, 80 m/min.
10:35:30  Turn onto the route, and march at 80 m/min.
          Follow 50 m behind No. 4 Band D.
10:35:30  Cross the start line.
! No. 5 Band E marches 50 m behind No. 4 Band D, and should be 150 m away.
! No. 6 Band F marches 50 m behind No. 5 Band E, and should be 150 m away.

- - - - - - - - - - - - - - - - - - - - - - - - - - - - - - - - - - - - - - - -

No. 6 Band F
Wait      In The Mall, 300 m in, behind No. 5 Band E.
10:33:07  Step off at your own pace, 80 m/min.
10:36:52  Turn onto the route, and march at 80 m/min.
          Follow 50 m behind No. 5 Band E.
10:36:52  Cross the start line.
! No. 6 Band F marches 50 m behind No. 5 Band E, and should be 150 m away.
! No. 7 Band G marches 50 m behind No. 6 Band F, and should be 150 m away.

- - - - - - - - - - - - - - - - - - - - - - - - - - - - - - - - - - - - - - - -

No. 7 Band G
Wait      In The Mall, 360 m in, behind No. 6 Band F.
10:33:45  Step off at your own pace, 80 m/min.
10:38:15  Turn onto the route, and march at 80 m/min.
          Follow 50 m behind No. 6 Band F.
10:38:15  Cross the start line.
! No. 7 Band G marches 50 m behind No. 6 Band F, and should be 150 m away.
! No. 8 Band H marches 50 m behind No. 7 Band G, and should be 150 m away.

- - - - - - - - - - - - - - - - - - - - - - - - - - - - - - - - - - - - - - - -

No. 8 Band H
Wait      In The Mall, 420 m in, behind No. 7 Band G.
10:34:22  Step off at your own pace, 80 m/min.
10:39:37  Turn onto the route, and march at 80 m/min.
          Follow 50 m behind No. 7 Band G.
10:39:37  Cross the start line.
! No. 8 Band H marches 50 m behind No. 7 Band G, and should be 150 m away.
! No. 9 Band I marches 50 m behind No. 8 Band H, and should be 150 m away.

- - - - - - - - - - - - - - - - - - - - - - - - - - - - - - - - - - - - - - - -

No. 9 Band I
Wait      In The Mall, 480 m in, behind No. 8 Band H.
10:35:00  Step off at your own pace, 80 m/min.
10:41:00  Turn onto the route, and march at 80 m/min.
          Follow 50 m behind No. 8 Band H.
10:41:00  Cross the start line.
! No. 9 Band I marches 50 m behind No. 8 Band H, and should be 150 m away.
! No. 10 Band J marches 50 m behind No. 9 Band I, and should be 150 m away.

- - - - - - - - - - - - - - - - - - - - - - - - - - - - - - - - - - - - - - - -

No. 10 Band J
Wait      In The Mall, 540 m in, behind No. 9 Band I.
10:35:37  Step off at your own pace, 80 m/min.
10:42:22  Turn onto the route, and march at 80 m/min.
          Follow 50 m behind No. 9 Band I.
10:42:22  Cross the start line.
! No. 10 Band J marches 50 m behind No. 9 Band I, and should be 150 m away.
! No. 11 Band K marches 50 m behind No. 10 Band J, and should be 150 m away.

- - - - - - - - - - - - - - - - - - - - - - - - - - - - - - - - - - - - - - - -

No. 11 Band K
Wait      In The Mall, 600 m in, behind No. 10 Band J.
10:36:15  Step off at your own pace, 80 m/min.
10:43:45  Turn onto the route, and march at 80 m/min.
          Follow 50 m behind No. 10 Band J.
10:43:45  Cross the start line.
! No. 11 Band K marches 50 m behind No. 10 Band J, and should be 150 m away.
! No. 12 Band L marches 50 m behind No. 11 Band K, and should be 150 m away.

- - - - - - - - - - - - - - - - - - - - - - - - - - - - - - - - - - - - - - - -

No. 12 Band L
Wait      In The Mall, 660 m in, behind No. 11 Band K.
10:36:52  Step off at your own pace, 80 m/min.
10:45:07  Turn onto the route, and march at 80 m/min.
          Follow 50 m behind No. 11 Band K.
10:45:07  Cross the start line.
! No. 12 Band L marches 50 m behind No. 11 Band K, and should be 150 m away.

