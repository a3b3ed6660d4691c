Procession
29 groups in a column of 2,996 m, at 70 m/min.
Its head crosses the start line at 10:30:00, and its tail at 11:12:48.

Order of march
==============
No.  Group  Kind              Rank  Length  From head  Waits in
  1  G1     band                 1    21 m        0 m  S1
  2  G2     walkers              2   114 m       31 m  S1
  3  G3     horses (nervous)     3    43 m      155 m  S1
  4  G4     walkers              4    89 m      208 m  S2
  5  G5     walkers              5   185 m      307 m  S2
  6  G6     walkers              6    95 m      502 m  S3
  7  G7     walkers              7   136 m      607 m  S3
  8  G8     walkers              8   102 m      753 m  S4
  9  G9     walkers              9   147 m      865 m  S4
 10  G10    walkers             10   141 m    1,022 m  S5
 11  G11    walkers             11    49 m    1,173 m  S5
 12  G12    walkers             12    26 m    1,232 m  S6
 13  G13    walkers             13    99 m    1,268 m  S6
 14  G14    walkers             14   118 m    1,377 m  S7
 15  G15    walkers             15   107 m    1,505 m  S7
 16  G16    walkers             16   127 m    1,622 m  S8
 17  G17    walkers             17    68 m    1,759 m  S8
 18  G18    walkers             18    86 m    1,837 m  S9
 19  G19    walkers             19    47 m    1,933 m  S9
 20  G20    walkers             20    84 m    1,990 m  S10
 21  G21    walkers             21   150 m    2,084 m  S10
 22  G22    walkers             22    73 m    2,244 m  S11
 23  G23    walkers             23   175 m    2,327 m  S11
 24  G24    walkers             24   130 m    2,512 m  S12
 25  G25    walkers             25    25 m    2,652 m  S12
 26  G26    walkers             26    77 m    2,687 m  S13
 27  G27    walkers             27    24 m    2,774 m  S13
 28  G28    walkers             28   121 m    2,808 m  S14
 29  G29    walkers             29    57 m    2,939 m  S14

Assembly map
============
The column marches up the page. One character of a street is 9 m.
B band, H horses, C carriage, W walkers, ! nervous horses

===== START LINE
| ^ |
|   | S1: 0 m before the start line, 178 of 178 m used
|   +--------------------+
|   <BB                  |    0 m  No. 1 G1
|   <  WWWWWWWWWWWWW     |   21 m  No. 2 G2
|   <               !!!!!|  135 m  No. 3 G3
|   +--------------------+
| ^ |
|   | S2: 100 m before the start line, 274 of 274 m used
|   +-------------------------------+
|   <WWWWWWWWW                      |   0 m  No. 4 G4
|   <         WWWWWWWWWWWWWWWWWWWWWW|  89 m  No. 5 G5
|   +-------------------------------+
| ^ |
|   | S3: 200 m before the start line, 231 of 231 m used
|   +--------------------------+
|   <WWWWWWWWWW                |   0 m  No. 6 G6
|   <          WWWWWWWWWWWWWWWW|  95 m  No. 7 G7
|   +--------------------------+
| ^ |
|   | S4: 300 m before the start line, 249 of 249 m used
|   +----------------------------+
|   <WWWWWWWWWWW                 |    0 m  No. 8 G8
|   <           WWWWWWWWWWWWWWWWW|  102 m  No. 9 G9
|   +----------------------------+
| ^ |
|   | S5: 400 m before the start line, 190 of 190 m used
|   +----------------------+
|   <WWWWWWWWWWWWWWW       |    0 m  No. 10 G10
|   <               WWWWWWW|  141 m  No. 11 G11
|   +----------------------+
| ^ |
|   | S6: 500 m before the start line, 125 of 125 m used
|   +--------------+
|   <WW            |   0 m  No. 12 G12
|   <  WWWWWWWWWWWW|  26 m  No. 13 G13
|   +--------------+
| ^ |
|   | S7: 600 m before the start line, 225 of 225 m used
|   +-------------------------+
|   <WWWWWWWWWWWWW            |    0 m  No. 14 G14
|   <             WWWWWWWWWWWW|  118 m  No. 15 G15
|   +-------------------------+
| ^ |
|   | S8: 700 m before the start line, 195 of 195 m used
|   +----------------------+
|   <WWWWWWWWWWWWWW        |    0 m  No. 16 G16
|   <              WWWWWWWW|  127 m  No. 17 G17
|   +----------------------+
| ^ |
|   | S9: 800 m before the start line, 133 of 133 m used
|   +---------------+
|   <WWWWWWWWW      |   0 m  No. 18 G18
|   <         WWWWWW|  86 m  No. 19 G19
|   +---------------+
| ^ |
|   | S10: 900 m before the start line, 234 of 234 m used
|   +--------------------------+
|   <WWWWWWWWW                 |   0 m  No. 20 G20
|   <         WWWWWWWWWWWWWWWWW|  84 m  No. 21 G21
|   +--------------------------+
| ^ |
|   | S11: 1,000 m before the start line, 248 of 248 m used
|   +----------------------------+
|   <WWWWWWWW                    |   0 m  No. 22 G22
|   <        WWWWWWWWWWWWWWWWWWWW|  73 m  No. 23 G23
|   +----------------------------+
| ^ |
|   | S12: 1,100 m before the start line, 155 of 155 m used
|   +------------------+
|   <WWWWWWWWWWWWWW    |    0 m  No. 24 G24
|   <              WWWW|  130 m  No. 25 G25
|   +------------------+
| ^ |
|   | S13: 1,200 m before the start line, 101 of 101 m used
|   +------------+
|   <WWWWWWWW    |   0 m  No. 26 G26
|   <        WWWW|  77 m  No. 27 G27
|   +------------+
| ^ |
|   | S14: 1,300 m before the start line, 178 of 178 m used, 3 m wide
|   +--------------------+
|   <WWWWWWWWWWWWW       |    0 m  No. 28 G28
|   <             WWWWWWW|  121 m  No. 29 G29
|   +--------------------+
| ^ |

Cue sheet
=========
Step off  Street  Group
10:30:00  S1      No. 1 G1
10:30:08  S1      No. 2 G2
10:30:16  S1      No. 3 G3
10:31:32  S2      No. 4 G4
10:31:40  S2      No. 5 G5
10:34:18  S3      No. 6 G6
10:34:26  S3      No. 7 G7
10:36:28  S4      No. 8 G8
10:36:36  S4      No. 9 G9
10:38:53  S5      No. 10 G10
10:39:01  S5      No. 11 G11
10:40:27  S6      No. 12 G12
10:40:35  S6      No. 13 G13
10:41:06  S7      No. 14 G14
10:41:13  S7      No. 15 G15
10:43:10  S8      No. 16 G16
10:43:18  S8      No. 17 G17
10:44:48  S9      No. 18 G18
10:44:57  S9      No. 19 G19
10:45:34  S10     No. 20 G20
10:45:42  S10     No. 21 G21
10:47:46  S11     No. 22 G22
10:47:54  S11     No. 23 G23
10:50:10  S12     No. 24 G24
10:50:18  S12     No. 25 G25
10:51:14  S13     No. 26 G26
10:51:23  S13     No. 27 G27
10:51:32  S14     No. 28 G28
10:51:40  S14     No. 29 G29

Cue cards
=========

No. 1 G1
Wait      In S1, at the junction.
10:30:00  Step off onto the route, and march at 70 m/min.
          You lead the procession.
10:30:00  Cross the start line.

- - - - - - - - - - - - - - - - - - - - - - - - - - - - - - - - - - - - - - - -

No. 2 G2
Wait      In S1, 21 m in, behind No. 1 G1.
10:30:08  Step off at your own pace, 70 m/min.
10:30:26  Turn onto the route, and march at 70 m/min.
          Follow 10 m behind No. 1 G1.
10:30:26  Cross the start line.

- - - - - - - - - - - - - - - - - - - - - - - - - - - - - - - - - - - - - - - -

No. 3 G3
Wait      In S1, 135 m in, behind No. 2 G2.
10:30:16  Step off at your own pace, 70 m/min.
10:32:12  Turn onto the route, and march at 70 m/min.
          Follow 10 m behind No. 2 G2.
10:32:12  Cross the start line.

- - - - - - - - - - - - - - - - - - - - - - - - - - - - - - - - - - - - - - - -

No. 4 G4
Wait      In S2, at the junction.
10:31:32  Step off onto the route, and march at 70 m/min.
          Follow 10 m behind No. 3 G3.
          They join further on, at S1, so don't close up.
10:32:58  Cross the start line.

- - - - - - - - - - - - - - - - - - - - - - - - - - - - - - - - - - - - - - - -

No. 5 G5
Wait      In S2, 89 m in, behind No. 4 G4.
10:31:40  Step off at your own pace, 70 m/min.
10:32:57  Turn onto the route, and march at 70 m/min.
          Follow 10 m behind No. 4 G4.
10:34:23  Cross the start line.

- - - - - - - - - - - - - - - - - - - - - - - - - - - - - - - - - - - - - - - -

No. 6 G6
Wait      In S3, at the junction.
10:34:18  Step off onto the route, and march at 70 m/min.
          Follow 10 m behind No. 5 G5.
          They join further on, at S2, so don't close up.
10:37:10  Cross the start line.

- - - - - - - - - - - - - - - - - - - - - - - - - - - - - - - - - - - - - - - -

No. 7 G7
Wait      In S3, 95 m in, behind No. 6 G6.
10:34:26  Step off at your own pace, 70 m/min.
10:35:48  Turn onto the route, and march at 70 m/min.
          Follow 10 m behind No. 6 G6.
10:38:40  Cross the start line.

- - - - - - - - - - - - - - - - - - - - - - - - - - - - - - - - - - - - - - - -

No. 8 G8
Wait      In S4, at the junction.
10:36:28  Step off onto the route, and march at 70 m/min.
          Follow 10 m behind No. 7 G7.
          They join further on, at S3, so don't close up.
10:40:45  Cross the start line.

- - - - - - - - - - - - - - - - - - - - - - - - - - - - - - - - - - - - - - - -

No. 9 G9
Wait      In S4, 102 m in, behind No. 8 G8.
10:36:36  Step off at your own pace, 70 m/min.
10:38:04  Turn onto the route, and march at 70 m/min.
          Follow 10 m behind No. 8 G8.
10:42:21  Cross the start line.

- - - - - - - - - - - - - - - - - - - - - - - - - - - - - - - - - - - - - - - -

No. 10 G10
Wait      In S5, at the junction.
10:38:53  Step off onto the route, and march at 70 m/min.
          Follow 10 m behind No. 9 G9.
          They join further on, at S4, so don't close up.
10:44:36  Cross the start line.

- - - - - - - - - - - - - - - - - - - - - - - - - - - - - - - - - - - - - - - -

No. 11 G11
Wait      In S5, 141 m in, behind No. 10 G10.
10:39:01  Step off at your own pace, 70 m/min.
10:41:02  Turn onto the route, and march at 70 m/min.
          Follow 10 m behind No. 10 G10.
10:46:45  Cross the start line.

- - - - - - - - - - - - - - - - - - - - - - - - - - - - - - - - - - - - - - - -

No. 12 G12
Wait      In S6, at the junction.
10:40:27  Step off onto the route, and march at 70 m/min.
          Follow 10 m behind No. 11 G11.
          They join further on, at S5, so don't close up.
10:47:36  Cross the start line.

- - - - - - - - - - - - - - - - - - - - - - - - - - - - - - - - - - - - - - - -

No. 13 G13
Wait      In S6, 26 m in, behind No. 12 G12.
10:40:35  Step off at your own pace, 70 m/min.
10:40:58  Turn onto the route, and march at 70 m/min.
          Follow 10 m behind No. 12 G12.
10:48:06  Cross the start line.

- - - - - - - - - - - - - - - - - - - - - - - - - - - - - - - - - - - - - - - -

No. 14 G14
Wait      In S7, at the junction.
10:41:06  Step off onto the route, and march at 70 m/min.
          Follow 10 m behind No. 13 G13.
          They join further on, at S6, so don't close up.
10:49:40  Cross the start line.

- - - - - - - - - - - - - - - - - - - - - - - - - - - - - - - - - - - - - - - -

No. 15 G15
Wait      In S7, 118 m in, behind No. 14 G14.
10:41:13  Step off at your own pace, 70 m/min.
10:42:55  Turn onto the route, and march at 70 m/min.
          Follow 10 m behind No. 14 G14.
10:51:30  Cross the start line.

- - - - - - - - - - - - - - - - - - - - - - - - - - - - - - - - - - - - - - - -

No. 16 G16
Wait      In S8, at the junction.
10:43:10  Step off onto the route, and march at 70 m/min.
          Follow 10 m behind No. 15 G15.
          They join further on, at S7, so don't close up.
10:53:10  Cross the start line.

- - - - - - - - - - - - - - - - - - - - - - - - - - - - - - - - - - - - - - - -

No. 17 G17
Wait      In S8, 127 m in, behind No. 16 G16.
10:43:18  Step off at your own pace, 70 m/min.
10:45:07  Turn onto the route, and march at 70 m/min.
          Follow 10 m behind No. 16 G16.
10:55:07  Cross the start line.

- - - - - - - - - - - - - - - - - - - - - - - - - - - - - - - - - - - - - - - -

No. 18 G18
Wait      In S9, at the junction.
10:44:48  Step off onto the route, and march at 70 m/min.
          Follow 10 m behind No. 17 G17.
          They join further on, at S8, so don't close up.
10:56:14  Cross the start line.

- - - - - - - - - - - - - - - - - - - - - - - - - - - - - - - - - - - - - - - -

No. 19 G19
Wait      In S9, 86 m in, behind No. 18 G18.
10:44:57  Step off at your own pace, 70 m/min.
10:46:11  Turn onto the route, and march at 70 m/min.
          Follow 10 m behind No. 18 G18.
10:57:36  Cross the start line.

- - - - - - - - - - - - - - - - - - - - - - - - - - - - - - - - - - - - - - - -

No. 20 G20
Wait      In S10, at the junction.
10:45:34  Step off onto the route, and march at 70 m/min.
          Follow 10 m behind No. 19 G19.
          They join further on, at S9, so don't close up.
10:58:25  Cross the start line.

- - - - - - - - - - - - - - - - - - - - - - - - - - - - - - - - - - - - - - - -

No. 21 G21
Wait      In S10, 84 m in, behind No. 20 G20.
10:45:42  Step off at your own pace, 70 m/min.
10:46:54  Turn onto the route, and march at 70 m/min.
          Follow 10 m behind No. 20 G20.
10:59:46  Cross the start line.

- - - - - - - - - - - - - - - - - - - - - - - - - - - - - - - - - - - - - - - -

No. 22 G22
Wait      In S11, at the junction.
10:47:46  Step off onto the route, and march at 70 m/min.
          Follow 10 m behind No. 21 G21.
          They join further on, at S10, so don't close up.
11:02:03  Cross the start line.

- - - - - - - - - - - - - - - - - - - - - - - - - - - - - - - - - - - - - - - -

No. 23 G23
Wait      In S11, 73 m in, behind No. 22 G22.
10:47:54  Step off at your own pace, 70 m/min.
10:48:57  Turn onto the route, and march at 70 m/min.
          Follow 10 m behind No. 22 G22.
11:03:14  Cross the start line.

- - - - - - - - - - - - - - - - - - - - - - - - - - - - - - - - - - - - - - - -

No. 24 G24
Wait      In S12, at the junction.
10:50:10  Step off onto the route, and march at 70 m/min.
          Follow 10 m behind No. 23 G23.
          They join further on, at S11, so don't close up.
11:05:53  Cross the start line.

- - - - - - - - - - - - - - - - - - - - - - - - - - - - - - - - - - - - - - - -

No. 25 G25
Wait      In S12, 130 m in, behind No. 24 G24.
10:50:18  Step off at your own pace, 70 m/min.
10:52:10  Turn onto the route, and march at 70 m/min.
          Follow 10 m behind No. 24 G24.
11:07:53  Cross the start line.

- - - - - - - - - - - - - - - - - - - - - - - - - - - - - - - - - - - - - - - -

No. 26 G26
Wait      In S13, at the junction.
10:51:14  Step off onto the route, and march at 70 m/min.
          Follow 10 m behind No. 25 G25.
          They join further on, at S12, so don't close up.
11:08:23  Cross the start line.

- - - - - - - - - - - - - - - - - - - - - - - - - - - - - - - - - - - - - - - -

No. 27 G27
Wait      In S13, 77 m in, behind No. 26 G26.
10:51:23  Step off at your own pace, 70 m/min.
10:52:29  Turn onto the route, and march at 70 m/min.
          Follow 10 m behind No. 26 G26.
11:09:37  Cross the start line.

- - - - - - - - - - - - - - - - - - - - - - - - - - - - - - - - - - - - - - - -

No. 28 G28
Wait      In S14, at the junction.
10:51:32  Step off onto the route, and march at 70 m/min.
          Follow 10 m behind No. 27 G27.
          They join further on, at S13, so don't close up.
11:10:06  Cross the start line.

- - - - - - - - - - - - - - - - - - - - - - - - - - - - - - - - - - - - - - - -

No. 29 G29
Wait      In S14, 121 m in, behind No. 28 G28.
10:51:40  Step off at your own pace, 70 m/min.
10:53:24  Turn onto the route, and march at 70 m/min.
          Follow 10 m behind No. 28 G28.
11:11:59  Cross the start line.

