Procession
26 groups in a column of 3,091 m, at 70 m/min.
Its head crosses the start line at 10:30:00, and its tail at 11:14:09.

Warnings
========
! No. 2 G1 marches 10 m behind No. 1 G0, and should be 100 m away.
! No order that keeps the precedence is better spaced.
! No. 2 G1 waits 0 m behind No. 1 G0 in S0. Keep the band silent there.
! These are the safest streets that were found. There were too many to try them all.

Order of march
==============
No.  Group  Kind              Rank  Length  From head  Waits in
  1  G0     band                 1    20 m        0 m  S0
  2  G1     horses (nervous)     2    33 m       30 m  S0
  3  G2     walkers              3    72 m       73 m  S1
  4  G3     walkers              4   137 m      155 m  S1
  5  G4     walkers              5    47 m      302 m  S2
  6  G5     walkers              6   164 m      359 m  S2
  7  G6     walkers              7   126 m      533 m  S3
  8  G7     walkers              8   114 m      669 m  S3
  9  G8     walkers              9   128 m      793 m  S4
 10  G9     walkers             10   168 m      931 m  S4
 11  G10    walkers             11    53 m    1,109 m  S5
 12  G11    walkers             12   145 m    1,172 m  S5
 13  G12    walkers             13    82 m    1,327 m  S6
 14  G13    walkers             14    45 m    1,419 m  S6
 15  G14    walkers             15    34 m    1,474 m  S7
 16  G15    walkers             16    49 m    1,518 m  S7
 17  G16    walkers             17    90 m    1,577 m  S8
 18  G17    walkers             18   157 m    1,677 m  S8
 19  G18    walkers             19    69 m    1,844 m  S9
 20  G19    walkers             20   188 m    1,923 m  S9
 21  G20    walkers             21   152 m    2,121 m  S10
 22  G21    walkers             22   142 m    2,283 m  S10
 23  G22    walkers             23   158 m    2,435 m  S11
 24  G23    walkers             24   200 m    2,603 m  S11
 25  G24    walkers             25    87 m    2,813 m  S12
 26  G25    walkers             26   181 m    2,910 m  S12

Assembly map
============
The column marches up the page. One character of a street is 12 m.
B band, H horses, C carriage, W walkers, ! nervous horses

===== START LINE
| ^ |
|   | S0: 0 m before the start line, 53 of 53 m used
|   +-----+
|   <B    |   0 m  No. 1 G0
|   < !!!!|  20 m  No. 2 G1
|   +-----+
| ^ |
|   | S1: 100 m before the start line, 209 of 209 m used
|   +------------------+
|   <WWWWWW            |   0 m  No. 3 G2
|   <      WWWWWWWWWWWW|  72 m  No. 4 G3
|   +------------------+
| ^ |
|   | S2: 200 m before the start line, 211 of 211 m used
|   +------------------+
|   <WWW               |   0 m  No. 5 G4
|   <   WWWWWWWWWWWWWWW|  47 m  No. 6 G5
|   +------------------+
| ^ |
|   | S3: 300 m before the start line, 240 of 240 m used
|   +--------------------+
|   <WWWWWWWWWW          |    0 m  No. 7 G6
|   <          WWWWWWWWWW|  126 m  No. 8 G7
|   +--------------------+
| ^ |
|   | S4: 400 m before the start line, 296 of 296 m used
|   +-------------------------+
|   <WWWWWWWWWW               |    0 m  No. 9 G8
|   <          WWWWWWWWWWWWWWW|  128 m  No. 10 G9
|   +-------------------------+
| ^ |
|   | S5: 500 m before the start line, 198 of 198 m used
|   +-----------------+
|   <WWWW             |   0 m  No. 11 G10
|   <    WWWWWWWWWWWWW|  53 m  No. 12 G11
|   +-----------------+
| ^ |
|   | S6: 600 m before the start line, 127 of 127 m used
|   +-----------+
|   <WWWWWW     |   0 m  No. 13 G12
|   <      WWWWW|  82 m  No. 14 G13
|   +-----------+
| ^ |
|   | S7: 700 m before the start line, 83 of 83 m used
|   +-------+
|   <WW     |   0 m  No. 15 G14
|   <  WWWWW|  34 m  No. 16 G15
|   +-------+
| ^ |
|   | S8: 800 m before the start line, 247 of 247 m used
|   +---------------------+
|   <WWWWWWW              |   0 m  No. 17 G16
|   <       WWWWWWWWWWWWWW|  90 m  No. 18 G17
|   +---------------------+
| ^ |
|   | S9: 900 m before the start line, 257 of 257 m used
|   +----------------------+
|   <WWWWW                 |   0 m  No. 19 G18
|   <     WWWWWWWWWWWWWWWWW|  69 m  No. 20 G19
|   +----------------------+
| ^ |
|   | S10: 1,000 m before the start line, 294 of 294 m used
|   +-------------------------+
|   <WWWWWWWWWWWW             |    0 m  No. 21 G20
|   <            WWWWWWWWWWWWW|  152 m  No. 22 G21
|   +-------------------------+
| ^ |
|   | S11: 1,100 m before the start line, 358 of 358 m used
|   +------------------------------+
|   <WWWWWWWWWWWWW                 |    0 m  No. 23 G22
|   <             WWWWWWWWWWWWWWWWW|  158 m  No. 24 G23
|   +------------------------------+
| ^ |
|   | S12: 1,200 m before the start line, 268 of 268 m used, 3 m wide
|   +-----------------------+
|   <WWWWWWW                |   0 m  No. 25 G24
|   <       WWWWWWWWWWWWWWWW|  87 m  No. 26 G25
|   +-----------------------+
| ^ |

Cue sheet
=========
Step off  Street  Group
10:29:36  S1      No. 3 G2
10:29:45  S1      No. 4 G3
10:30:00  S0      No. 1 G0
10:30:07  S0      No. 2 G1
10:31:27  S2      No. 5 G4
10:31:35  S2      No. 6 G5
10:33:19  S3      No. 7 G6
10:33:28  S3      No. 8 G7
10:35:36  S4      No. 9 G8
10:35:45  S4      No. 10 G9
10:38:42  S5      No. 11 G10
10:38:50  S5      No. 12 G11
10:40:23  S6      No. 13 G12
10:40:31  S6      No. 14 G13
10:41:03  S7      No. 15 G14
10:41:06  S8      No. 17 G16
10:41:11  S7      No. 16 G15
10:41:13  S8      No. 18 G17
10:43:29  S9      No. 19 G18
10:43:36  S9      No. 20 G19
10:46:00  S10     No. 21 G20
10:46:08  S10     No. 22 G21
10:49:04  S11     No. 23 G22
10:49:12  S11     No. 24 G23
10:53:02  S12     No. 25 G24
10:53:10  S12     No. 26 G25

Cue cards
=========

No. 1 G0
Wait      In S0, at the junction.
10:30:00  Step off onto the route, and march at 70 m/min.
          You lead the procession.
10:30:00  Cross the start line.
! No. 2 G1 marches 10 m behind No. 1 G0, and should be 100 m away.
! No. 2 G1 waits 0 m behind No. 1 G0 in S0. Keep the band silent there.

- - - - - - - - - - - - - - - - - - - - - - - - - - - - - - - - - - - - - - - -

No. 2 G1
Wait      In S0, 20 m in, behind No. 1 G0.
10:30:07  Step off at your own pace, 70 m/min.
10:30:25  Turn onto the route, and march at 70 m/min.
          Follow 10 m behind No. 1 G0.
10:30:25  Cross the start line.
! No. 2 G1 marches 10 m behind No. 1 G0, and should be 100 m away.
! No. 2 G1 waits 0 m behind No. 1 G0 in S0. Keep the band silent there.

- - - - - - - - - - - - - - - - - - - - - - - - - - - - - - - - - - - - - - - -

No. 3 G2
Wait      In S1, at the junction.
10:29:36  Step off onto the route, and march at 70 m/min.
          Follow 10 m behind No. 2 G1.
          They join further on, at S0, so don't close up.
10:31:02  Cross the start line.

- - - - - - - - - - - - - - - - - - - - - - - - - - - - - - - - - - - - - - - -

No. 4 G3
Wait      In S1, 72 m in, behind No. 3 G2.
10:29:45  Step off at your own pace, 70 m/min.
10:30:47  Turn onto the route, and march at 70 m/min.
          Follow 10 m behind No. 3 G2.
10:32:12  Cross the start line.

- - - - - - - - - - - - - - - - - - - - - - - - - - - - - - - - - - - - - - - -

No. 5 G4
Wait      In S2, at the junction.
10:31:27  Step off onto the route, and march at 70 m/min.
          Follow 10 m behind No. 4 G3.
          They join further on, at S1, so don't close up.
10:34:18  Cross the start line.

- - - - - - - - - - - - - - - - - - - - - - - - - - - - - - - - - - - - - - - -

No. 6 G5
Wait      In S2, 47 m in, behind No. 5 G4.
10:31:35  Step off at your own pace, 70 m/min.
10:32:16  Turn onto the route, and march at 70 m/min.
          Follow 10 m behind No. 5 G4.
10:35:07  Cross the start line.

- - - - - - - - - - - - - - - - - - - - - - - - - - - - - - - - - - - - - - - -

No. 7 G6
Wait      In S3, at the junction.
10:33:19  Step off onto the route, and march at 70 m/min.
          Follow 10 m behind No. 6 G5.
          They join further on, at S2, so don't close up.
10:37:36  Cross the start line.

- - - - - - - - - - - - - - - - - - - - - - - - - - - - - - - - - - - - - - - -

No. 8 G7
Wait      In S3, 126 m in, behind No. 7 G6.
10:33:28  Step off at your own pace, 70 m/min.
10:35:16  Turn onto the route, and march at 70 m/min.
          Follow 10 m behind No. 7 G6.
10:39:33  Cross the start line.

- - - - - - - - - - - - - - - - - - - - - - - - - - - - - - - - - - - - - - - -

No. 9 G8
Wait      In S4, at the junction.
10:35:36  Step off onto the route, and march at 70 m/min.
          Follow 10 m behind No. 8 G7.
          They join further on, at S3, so don't close up.
10:41:19  Cross the start line.

- - - - - - - - - - - - - - - - - - - - - - - - - - - - - - - - - - - - - - - -

No. 10 G9
Wait      In S4, 128 m in, behind No. 9 G8.
10:35:45  Step off at your own pace, 70 m/min.
10:37:35  Turn onto the route, and march at 70 m/min.
          Follow 10 m behind No. 9 G8.
10:43:18  Cross the start line.

- - - - - - - - - - - - - - - - - - - - - - - - - - - - - - - - - - - - - - - -

No. 11 G10
Wait      In S5, at the junction.
10:38:42  Step off onto the route, and march at 70 m/min.
          Follow 10 m behind No. 10 G9.
          They join further on, at S4, so don't close up.
10:45:50  Cross the start line.

- - - - - - - - - - - - - - - - - - - - - - - - - - - - - - - - - - - - - - - -

No. 12 G11
Wait      In S5, 53 m in, behind No. 11 G10.
10:38:50  Step off at your own pace, 70 m/min.
10:39:36  Turn onto the route, and march at 70 m/min.
          Follow 10 m behind No. 11 G10.
10:46:44  Cross the start line.

- - - - - - - - - - - - - - - - - - - - - - - - - - - - - - - - - - - - - - - -

No. 13 G12
Wait      In S6, at the junction.
10:40:23  Step off onto the route, and march at 70 m/min.
          Follow 10 m behind No. 12 G11.
          They join further on, at S5, so don't close up.
10:48:57  Cross the start line.

- - - - - - - - - - - - - - - - - - - - - - - - - - - - - - - - - - - - - - - -

No. 14 G13
Wait      In S6, 82 m in, behind No. 13 G12.
10:40:31  Step off at your own pace, 70 m/min.
10:41:42  Turn onto the route, and march at 70 m/min.
          Follow 10 m behind No. 13 G12.
10:50:16  Cross the start line.

- - - - - - - - - - - - - - - - - - - - - - - - - - - - - - - - - - - - - - - -

No. 15 G14
Wait      In S7, at the junction.
10:41:03  Step off onto the route, and march at 70 m/min.
          Follow 10 m behind No. 14 G13.
          They join further on, at S6, so don't close up.
10:51:03  Cross the start line.

- - - - - - - - - - - - - - - - - - - - - - - - - - - - - - - - - - - - - - - -

No. 16 G15
Wait      In S7, 34 m in, behind No. 15 G14.
10:41:11  Step off at your own pace, 70 m/min.
10:41:41  Turn onto the route, and march at 70 m/min.
          Follow 10 m behind No. 15 G14.
10:51:41  Cross the start line.

- - - - - - - - - - - - - - - - - - - - - - - - - - - - - - - - - - - - - - - -

No. 17 G16
Wait      In S8, at the junction.
10:41:06  Step off onto the route, and march at 70 m/min.
          Follow 10 m behind No. 16 G15.
          They join further on, at S7, so don't close up.
10:52:31  Cross the start line.

- - - - - - - - - - - - - - - - - - - - - - - - - - - - - - - - - - - - - - - -

No. 18 G17
Wait      In S8, 90 m in, behind No. 17 G16.
10:41:13  Step off at your own pace, 70 m/min.
10:42:31  Turn onto the route, and march at 70 m/min.
          Follow 10 m behind No. 17 G16.
10:53:57  Cross the start line.

- - - - - - - - - - - - - - - - - - - - - - - - - - - - - - - - - - - - - - - -

No. 19 G18
Wait      In S9, at the junction.
10:43:29  Step off onto the route, and march at 70 m/min.
          Follow 10 m behind No. 18 G17.
          They join further on, at S8, so don't close up.
10:56:20  Cross the start line.

- - - - - - - - - - - - - - - - - - - - - - - - - - - - - - - - - - - - - - - -

No. 20 G19
Wait      In S9, 69 m in, behind No. 19 G18.
10:43:36  Step off at your own pace, 70 m/min.
10:44:36  Turn onto the route, and march at 70 m/min.
          Follow 10 m behind No. 19 G18.
10:57:28  Cross the start line.

- - - - - - - - - - - - - - - - - - - - - - - - - - - - - - - - - - - - - - - -

No. 21 G20
Wait      In S10, at the junction.
10:46:00  Step off onto the route, and march at 70 m/min.
          Follow 10 m behind No. 20 G19.
          They join further on, at S9, so don't close up.
11:00:18  Cross the start line.

- - - - - - - - - - - - - - - - - - - - - - - - - - - - - - - - - - - - - - - -

No. 22 G21
Wait      In S10, 152 m in, behind No. 21 G20.
10:46:08  Step off at your own pace, 70 m/min.
10:48:19  Turn onto the route, and march at 70 m/min.
          Follow 10 m behind No. 21 G20.
11:02:36  Cross the start line.

- - - - - - - - - - - - - - - - - - - - - - - - - - - - - - - - - - - - - - - -

No. 23 G22
Wait      In S11, at the junction.
10:49:04  Step off onto the route, and march at 70 m/min.
          Follow 10 m behind No. 22 G21.
          They join further on, at S10, so don't close up.
11:04:47  Cross the start line.

- - - - - - - - - - - - - - - - - - - - - - - - - - - - - - - - - - - - - - - -

No. 24 G23
Wait      In S11, 158 m in, behind No. 23 G22.
10:49:12  Step off at your own pace, 70 m/min.
10:51:28  Turn onto the route, and march at 70 m/min.
          Follow 10 m behind No. 23 G22.
11:07:11  Cross the start line.

- - - - - - - - - - - - - - - - - - - - - - - - - - - - - - - - - - - - - - - -

No. 25 G24
Wait      In S12, at the junction.
10:53:02  Step off onto the route, and march at 70 m/min.
          Follow 10 m behind No. 24 G23.
          They join further on, at S11, so don't close up.
11:10:11  Cross the start line.

- - - - - - - - - - - - - - - - - - - - - - - - - - - - - - - - - - - - - - - -

No. 26 G25
Wait      In S12, 87 m in, behind No. 25 G24.
10:53:10  Step off at your own pace, 70 m/min.
10:54:25  Turn onto the route, and march at 70 m/min.
          Follow 10 m behind No. 25 G24.
11:11:34  Cross the start line.

