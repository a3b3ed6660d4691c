Procession
32 groups in a column of 3,406 m, at 70 m/min.
Its head crosses the start line at 09:00:00, and its tail at 09:48:39.

Warnings
========
! No. 5 Drums marches 70 m behind No. 3 Pipers, and should be 150 m away.
! No order that keeps the precedence is better spaced.

Order of march
==============
No.  Group   Kind              Rank  Length  From head  Waits in
  1  Greys   horses (nervous)     1    20 m        0 m  S0
  2  Guilds  walkers              -   100 m       30 m  S2
  3  Pipers  band                 2    30 m      140 m  S1
  4  Mayors  walkers              -    50 m      180 m  S1
  5  Drums   band                 3    30 m      240 m  S2
  6  Judges  walkers              4    25 m      280 m  S1
  7  G0      walkers              5    20 m      315 m  S3
  8  G1      walkers              6    33 m      345 m  S3
  9  G2      walkers              7    72 m      388 m  S4
 10  G3      walkers              8   137 m      470 m  S4
 11  G4      walkers              9    47 m      617 m  S5
 12  G5      walkers             10   164 m      674 m  S5
 13  G6      walkers             11   126 m      848 m  S6
 14  G7      walkers             12   114 m      984 m  S6
 15  G8      walkers             13   128 m    1,108 m  S7
 16  G9      walkers             14   168 m    1,246 m  S7
 17  G10     walkers             15    53 m    1,424 m  S8
 18  G11     walkers             16   145 m    1,487 m  S8
 19  G12     walkers             17    82 m    1,642 m  S9
 20  G13     walkers             18    45 m    1,734 m  S9
 21  G14     walkers             19    34 m    1,789 m  S10
 22  G15     walkers             20    49 m    1,833 m  S10
 23  G16     walkers             21    90 m    1,892 m  S11
 24  G17     walkers             22   157 m    1,992 m  S11
 25  G18     walkers             23    69 m    2,159 m  S12
 26  G19     walkers             24   188 m    2,238 m  S12
 27  G20     walkers             25   152 m    2,436 m  S13
 28  G21     walkers             26   142 m    2,598 m  S13
 29  G22     walkers             27   158 m    2,750 m  S14
 30  G23     walkers             28   200 m    2,918 m  S14
 31  G24     walkers             29    87 m    3,128 m  S15
 32  G25     walkers             30   181 m    3,225 m  S15

Assembly map
============
The column marches up the page. One character of a street is 12 m.
B band, H horses, C carriage, W walkers, ! nervous horses

===== START LINE
| ^ |
|   | S0: 0 m before the start line, 20 of 20 m used
|   +--+
|   <!!|  0 m  No. 1 Greys
|   +--+
| ^ |
|   | S1: 200 m before the start line, 105 of 105 m used
|   +---------+
|   <BB       |   0 m  No. 3 Pipers
|   <  WWWW   |  30 m  No. 4 Mayors
|   <      WWW|  80 m  No. 6 Judges
|   +---------+
| ^ |
|   | S2: 400 m before the start line, 130 of 130 m used
|   +-----------+
|   <WWWWWWWW   |    0 m  No. 2 Guilds
|   <        BBB|  100 m  No. 5 Drums
|   +-----------+
| ^ |
|   | S3: 600 m before the start line, 53 of 53 m used
|   +-----+
|   <W    |   0 m  No. 7 G0
|   < WWWW|  20 m  No. 8 G1
|   +-----+
| ^ |
|   | S4: 800 m before the start line, 209 of 209 m used
|   +------------------+
|   <WWWWWW            |   0 m  No. 9 G2
|   <      WWWWWWWWWWWW|  72 m  No. 10 G3
|   +------------------+
| ^ |
|   | S5: 1,000 m before the start line, 211 of 211 m used
|   +------------------+
|   <WWW               |   0 m  No. 11 G4
|   <   WWWWWWWWWWWWWWW|  47 m  No. 12 G5
|   +------------------+
| ^ |
|   | S6: 1,200 m before the start line, 240 of 240 m used
|   +--------------------+
|   <WWWWWWWWWW          |    0 m  No. 13 G6
|   <          WWWWWWWWWW|  126 m  No. 14 G7
|   +--------------------+
| ^ |
|   | S7: 1,400 m before the start line, 296 of 296 m used
|   +-------------------------+
|   <WWWWWWWWWW               |    0 m  No. 15 G8
|   <          WWWWWWWWWWWWWWW|  128 m  No. 16 G9
|   +-------------------------+
| ^ |
|   | S8: 1,600 m before the start line, 198 of 198 m used
|   +-----------------+
|   <WWWW             |   0 m  No. 17 G10
|   <    WWWWWWWWWWWWW|  53 m  No. 18 G11
|   +-----------------+
| ^ |
|   | S9: 1,800 m before the start line, 127 of 127 m used
|   +-----------+
|   <WWWWWW     |   0 m  No. 19 G12
|   <      WWWWW|  82 m  No. 20 G13
|   +-----------+
| ^ |
|   | S10: 2,000 m before the start line, 83 of 83 m used
|   +-------+
|   <WW     |   0 m  No. 21 G14
|   <  WWWWW|  34 m  No. 22 G15
|   +-------+
| ^ |
|   | S11: 2,200 m before the start line, 247 of 247 m used
|   +---------------------+
|   <WWWWWWW              |   0 m  No. 23 G16
|   <       WWWWWWWWWWWWWW|  90 m  No. 24 G17
|   +---------------------+
| ^ |
|   | S12: 2,400 m before the start line, 257 of 257 m used
|   +----------------------+
|   <WWWWW                 |   0 m  No. 25 G18
|   <     WWWWWWWWWWWWWWWWW|  69 m  No. 26 G19
|   +----------------------+
| ^ |
|   | S13: 2,600 m before the start line, 294 of 294 m used
|   +-------------------------+
|   <WWWWWWWWWWWW             |    0 m  No. 27 G20
|   <            WWWWWWWWWWWWW|  152 m  No. 28 G21
|   +-------------------------+
| ^ |
|   | S14: 2,800 m before the start line, 358 of 358 m used
|   +------------------------------+
|   <WWWWWWWWWWWWW                 |    0 m  No. 29 G22
|   <             WWWWWWWWWWWWWWWWW|  158 m  No. 30 G23
|   +------------------------------+
| ^ |
|   | S15: 3,000 m before the start line, 268 of 268 m used, 3 m wide
|   +-----------------------+
|   <WWWWWWW                |   0 m  No. 31 G24
|   <       WWWWWWWWWWWWWWWW|  87 m  No. 32 G25
|   +-----------------------+
| ^ |

Cue sheet
=========
Step off  Street  Group
08:54:06  S4      No. 9 G2
08:54:15  S4      No. 10 G3
08:54:31  S5      No. 11 G4
08:54:39  S5      No. 12 G5
08:54:42  S2      No. 2 Guilds
08:54:58  S6      No. 13 G6
08:55:06  S6      No. 14 G7
08:55:36  S11     No. 23 G16
08:55:43  S11     No. 24 G17
08:55:49  S7      No. 15 G8
08:55:55  S3      No. 7 G0
08:55:58  S7      No. 16 G9
08:56:03  S3      No. 8 G1
08:56:16  S2      No. 5 Drums
08:56:33  S12     No. 25 G18
08:56:41  S12     No. 26 G19
08:56:59  S10     No. 21 G14
08:57:06  S10     No. 22 G15
08:57:29  S8      No. 17 G10
08:57:37  S8      No. 18 G11
08:57:39  S13     No. 27 G20
08:57:44  S9      No. 19 G12
08:57:47  S13     No. 28 G21
08:57:52  S9      No. 20 G13
08:59:08  S1      No. 3 Pipers
08:59:16  S1      No. 4 Mayors
08:59:17  S14     No. 29 G22
08:59:25  S14     No. 30 G23
08:59:59  S1      No. 6 Judges
09:00:00  S0      No. 1 Greys
09:01:49  S15     No. 31 G24
09:01:57  S15     No. 32 G25

Cue cards
=========

No. 1 Greys
Wait      In S0, at the junction.
09:00:00  Step off onto the route, and march at 70 m/min.
          You lead the procession.
09:00:00  Cross the start line.

- - - - - - - - - - - - - - - - - - - - - - - - - - - - - - - - - - - - - - - -

No. 2 Guilds
Wait      In S2, at the junction.
08:54:42  Step off onto the route, and march at 70 m/min.
          Follow 10 m behind No. 1 Greys.
          They join further on, at S0, so don't close up.
09:00:25  Cross the start line.

- - - - - - - - - - - - - - - - - - - - - - - - - - - - - - - - - - - - - - - -

No. 3 Pipers
Wait      In S1, at the junction.
08:59:08  Step off onto the route, and march at 70 m/min.
          Follow 10 m behind No. 2 Guilds.
09:02:00  Cross the start line.
! No. 5 Drums marches 70 m behind No. 3 Pipers, and should be 150 m away.

- - - - - - - - - - - - - - - - - - - - - - - - - - - - - - - - - - - - - - - -

No. 4 Mayors
Wait      In S1, 30 m in, behind No. 3 Pipers.
08:59:16  Step off at your own pace, 70 m/min.
08:59:42  Turn onto the route, and march at 70 m/min.
          Follow 10 m behind No. 3 Pipers.
09:02:34  Cross the start line.

- - - - - - - - - - - - - - - - - - - - - - - - - - - - - - - - - - - - - - - -

No. 5 Drums
Wait      In S2, 100 m in, behind No. 2 Guilds.
08:56:16  Step off at your own pace, 70 m/min.
08:57:42  Turn onto the route, and march at 70 m/min.
          Follow 10 m behind No. 4 Mayors.
          They join further on, at S1, so don't close up.
09:03:25  Cross the start line.
! No. 5 Drums marches 70 m behind No. 3 Pipers, and should be 150 m away.

- - - - - - - - - - - - - - - - - - - - - - - - - - - - - - - - - - - - - - - -

No. 6 Judges
Wait      In S1, 80 m in, behind No. 4 Mayors.
08:59:59  Step off at your own pace, 70 m/min.
09:01:08  Turn onto the route, and march at 70 m/min.
          Follow 10 m behind No. 5 Drums.
09:04:00  Cross the start line.

- - - - - - - - - - - - - - - - - - - - - - - - - - - - - - - - - - - - - - - -

No. 7 G0
Wait      In S3, at the junction.
08:55:55  Step off onto the route, and march at 70 m/min.
          Follow 10 m behind No. 6 Judges.
          They join further on, at S1, so don't close up.
09:04:30  Cross the start line.

- - - - - - - - - - - - - - - - - - - - - - - - - - - - - - - - - - - - - - - -

No. 8 G1
Wait      In S3, 20 m in, behind No. 7 G0.
08:56:03  Step off at your own pace, 70 m/min.
08:56:21  Turn onto the route, and march at 70 m/min.
          Follow 10 m behind No. 7 G0.
09:04:55  Cross the start line.

- - - - - - - - - - - - - - - - - - - - - - - - - - - - - - - - - - - - - - - -

No. 9 G2
Wait      In S4, at the junction.
08:54:06  Step off onto the route, and march at 70 m/min.
          Follow 10 m behind No. 8 G1.
          They join further on, at S3, so don't close up.
09:05:32  Cross the start line.

- - - - - - - - - - - - - - - - - - - - - - - - - - - - - - - - - - - - - - - -

No. 10 G3
Wait      In S4, 72 m in, behind No. 9 G2.
08:54:15  Step off at your own pace, 70 m/min.
08:55:17  Turn onto the route, and march at 70 m/min.
          Follow 10 m behind No. 9 G2.
09:06:42  Cross the start line.

- - - - - - - - - - - - - - - - - - - - - - - - - - - - - - - - - - - - - - - -

No. 11 G4
Wait      In S5, at the junction.
08:54:31  Step off onto the route, and march at 70 m/min.
          Follow 10 m behind No. 10 G3.
          They join further on, at S4, so don't close up.
09:08:48  Cross the start line.

- - - - - - - - - - - - - - - - - - - - - - - - - - - - - - - - - - - - - - - -

No. 12 G5
Wait      In S5, 47 m in, behind No. 11 G4.
08:54:39  Step off at your own pace, 70 m/min.
08:55:20  Turn onto the route, and march at 70 m/min.
          Follow 10 m behind No. 11 G4.
09:09:37  Cross the start line.

- - - - - - - - - - - - - - - - - - - - - - - - - - - - - - - - - - - - - - - -

No. 13 G6
Wait      In S6, at the junction.
08:54:58  Step off onto the route, and march at 70 m/min.
          Follow 10 m behind No. 12 G5.
          They join further on, at S5, so don't close up.
09:12:06  Cross the start line.

- - - - - - - - - - - - - - - - - - - - - - - - - - - - - - - - - - - - - - - -

No. 14 G7
Wait      In S6, 126 m in, behind No. 13 G6.
08:55:06  Step off at your own pace, 70 m/min.
08:56:54  Turn onto the route, and march at 70 m/min.
          Follow 10 m behind No. 13 G6.
09:14:03  Cross the start line.

- - - - - - - - - - - - - - - - - - - - - - - - - - - - - - - - - - - - - - - -

No. 15 G8
Wait      In S7, at the junction.
08:55:49  Step off onto the route, and march at 70 m/min.
          Follow 10 m behind No. 14 G7.
          They join further on, at S6, so don't close up.
09:15:49  Cross the start line.

- - - - - - - - - - - - - - - - - - - - - - - - - - - - - - - - - - - - - - - -

No. 16 G9
Wait      In S7, 128 m in, behind No. 15 G8.
08:55:58  Step off at your own pace, 70 m/min.
08:57:48  Turn onto the route, and march at 70 m/min.
          Follow 10 m behind No. 15 G8.
09:17:48  Cross the start line.

- - - - - - - - - - - - - - - - - - - - - - - - - - - - - - - - - - - - - - - -

No. 17 G10
Wait      In S8, at the junction.
08:57:29  Step off onto the route, and march at 70 m/min.
          Follow 10 m behind No. 16 G9.
          They join further on, at S7, so don't close up.
09:20:20  Cross the start line.

- - - - - - - - - - - - - - - - - - - - - - - - - - - - - - - - - - - - - - - -

No. 18 G11
Wait      In S8, 53 m in, behind No. 17 G10.
08:57:37  Step off at your own pace, 70 m/min.
08:58:23  Turn onto the route, and march at 70 m/min.
          Follow 10 m behind No. 17 G10.
09:21:14  Cross the start line.

- - - - - - - - - - - - - - - - - - - - - - - - - - - - - - - - - - - - - - - -

No. 19 G12
Wait      In S9, at the junction.
08:57:44  Step off onto the route, and march at 70 m/min.
          Follow 10 m behind No. 18 G11.
          They join further on, at S8, so don't close up.
09:23:27  Cross the start line.

- - - - - - - - - - - - - - - - - - - - - - - - - - - - - - - - - - - - - - - -

No. 20 G13
Wait      In S9, 82 m in, behind No. 19 G12.
08:57:52  Step off at your own pace, 70 m/min.
08:59:03  Turn onto the route, and march at 70 m/min.
          Follow 10 m behind No. 19 G12.
09:24:46  Cross the start line.

- - - - - - - - - - - - - - - - - - - - - - - - - - - - - - - - - - - - - - - -

No. 21 G14
Wait      In S10, at the junction.
08:56:59  Step off onto the route, and march at 70 m/min.
          Follow 10 m behind No. 20 G13.
          They join further on, at S9, so don't close up.
09:25:33  Cross the start line.

- - - - - - - - - - - - - - - - - - - - - - - - - - - - - - - - - - - - - - - -

No. 22 G15
Wait      In S10, 34 m in, behind No. 21 G14.
08:57:06  Step off at your own pace, 70 m/min.
08:57:36  Turn onto the route, and march at 70 m/min.
          Follow 10 m behind No. 21 G14.
09:26:11  Cross the start line.

- - - - - - - - - - - - - - - - - - - - - - - - - - - - - - - - - - - - - - - -

No. 23 G16
Wait      In S11, at the junction.
08:55:36  Step off onto the route, and march at 70 m/min.
          Follow 10 m behind No. 22 G15.
          They join further on, at S10, so don't close up.
09:27:01  Cross the start line.

- - - - - - - - - - - - - - - - - - - - - - - - - - - - - - - - - - - - - - - -

No. 24 G17
Wait      In S11, 90 m in, behind No. 23 G16.
08:55:43  Step off at your own pace, 70 m/min.
08:57:01  Turn onto the route, and march at 70 m/min.
          Follow 10 m behind No. 23 G16.
09:28:27  Cross the start line.

- - - - - - - - - - - - - - - - - - - - - - - - - - - - - - - - - - - - - - - -

No. 25 G18
Wait      In S12, at the junction.
08:56:33  Step off onto the route, and march at 70 m/min.
          Follow 10 m behind No. 24 G17.
          They join further on, at S11, so don't close up.
09:30:50  Cross the start line.

- - - - - - - - - - - - - - - - - - - - - - - - - - - - - - - - - - - - - - - -

No. 26 G19
Wait      In S12, 69 m in, behind No. 25 G18.
08:56:41  Step off at your own pace, 70 m/min.
08:57:41  Turn onto the route, and march at 70 m/min.
          Follow 10 m behind No. 25 G18.
09:31:58  Cross the start line.

- - - - - - - - - - - - - - - - - - - - - - - - - - - - - - - - - - - - - - - -

No. 27 G20
Wait      In S13, at the junction.
08:57:39  Step off onto the route, and march at 70 m/min.
          Follow 10 m behind No. 26 G19.
          They join further on, at S12, so don't close up.
09:34:48  Cross the start line.

- - - - - - - - - - - - - - - - - - - - - - - - - - - - - - - - - - - - - - - -

No. 28 G21
Wait      In S13, 152 m in, behind No. 27 G20.
08:57:47  Step off at your own pace, 70 m/min.
08:59:58  Turn onto the route, and march at 70 m/min.
          Follow 10 m behind No. 27 G20.
09:37:06  Cross the start line.

- - - - - - - - - - - - - - - - - - - - - - - - - - - - - - - - - - - - - - - -

No. 29 G22
Wait      In S14, at the junction.
08:59:17  Step off onto the route, and march at 70 m/min.
          Follow 10 m behind No. 28 G21.
          They join further on, at S13, so don't close up.
09:39:17  Cross the start line.

- - - - - - - - - - - - - - - - - - - - - - - - - - - - - - - - - - - - - - - -

No. 30 G23
Wait      In S14, 158 m in, behind No. 29 G22.
08:59:25  Step off at your own pace, 70 m/min.
09:01:41  Turn onto the route, and march at 70 m/min.
          Follow 10 m behind No. 29 G22.
09:41:41  Cross the start line.

- - - - - - - - - - - - - - - - - - - - - - - - - - - - - - - - - - - - - - - -

No. 31 G24
Wait      In S15, at the junction.
09:01:49  Step off onto the route, and march at 70 m/min.
          Follow 10 m behind No. 30 G23.
          They join further on, at S14, so don't close up.
09:44:41  Cross the start line.

- - - - - - - - - - - - - - - - - - - - - - - - - - - - - - - - - - - - - - - -

No. 32 G25
Wait      In S15, 87 m in, behind No. 31 G24.
09:01:57  Step off at your own pace, 70 m/min.
09:03:12  Turn onto the route, and march at 70 m/min.
          Follow 10 m behind No. 31 G24.
09:46:04  Cross the start line.

