!!!  10 SPEAKING APPEARANCES HAVE NO MICROPHONE
!!!
!!!  Part 4     50:12 to 54:43      enters in S8
!!!  Part 5     56:34 to 1:00:35    enters in S9
!!!  Part 8     56:34 to 1:01:09    enters in S9
!!!  Part 2     58:17 to 1:02:18    enters in S9
!!!  Part 6     58:17 to 1:02:52    enters in S9
!!!  Part 3     59:25 to 1:02:52    enters in S9
!!!  Chorus 7   1:01:08 to 1:04:00  enters in S9
!!!  Part 7     2:12:04 to 2:14:13  enters in S18
!!!  Part 2     2:13:08 to 2:15:18  enters in S18
!!!  Chorus 11  2:14:12 to 2:15:39  enters in S18

12 of 12 packs in use, with 36 swaps. A change takes 2:00 and a crossing 1:00.

CHART BY MICROPHONE
= speaking   - silent   . worn offstage   * swap   ! speaking with no microphone

                    |S1 5m         |S2 8m         |S3 8m         |S4 5m         |S5 6m         |
                    |0:00          |5:00          |13:00         |21:00         |26:00         |
Pack 1   Part 7     |.R========R***|**            |              |              |              |
         Chorus 4   |           ***|**.R=========L|..............|.R------R.....|...R=========R|
Pack 2   Chorus 5   |.L=========L**|***           |              |              |              |
         Part 8     |            **|***L=========L|..............|..............|..............|
Pack 3   Lead 2     |...L========L*|***           |           ***|*L==========R.|..R=========R.|
         Chorus 6   |             *|***..L====L...|.......L==L***|*             |              |
Pack 4   Lead 3     |...R=========L|..L=========R.|..............|.R==========R.|.R===========L|
Pack 5   Part 3     |...L======R...|...R======L...|....R========R|.R======R.....|..R=========R*|
         Part 7     |              |              |              |              |             *|
Pack 6   Part 4     |...L====R*****|*             |              |              |              |
         Part 2     |         *****|*......R=====R|****          |              |              |
         Part 6     |              |              |****R====L....|..............|..............|
Pack 7   Chorus 2   |...L==L.......|........L==L..|.R--------L***|****          |              |
         Chorus 8   |              |              |           ***|****..........|..R========R..|
Pack 8   Lead 4     |....L========L|.L===========R|.R===========R|...L=========R|..............|
Pack 9   Part 5     |......L======L|****          |****.L======R.|..............|..............|
         Chorus 12  |              |****.L=======L|****          |              |              |
Pack 10  Chorus 13  |........L====L|.L------R*****|*             |              |        *****.|
         Part 1     |              |         *****|*.L========L.*|*******       |              |
         Chorus 7   |              |              |             *|*******.......|.R=====L***** |
Pack 11  Lead 1     |..............|.L===========L|..............|.L========L...|...R========R.|
Pack 12  Chorus 1   |..............|..L=========L*|*****         |              |              |
         Chorus 9   |              |             *|*****.........|...R========R.|.R------L.....|

                    |S6 8m         |S7 7m         |S8 9m         |S9 8m         |Interval 15m  |
                    |32:00         |40:00         |47:00         |56:00         |1:04:00       |
NO MIC   Part 2     |              |              |              |    L!!!!!L   |              |
         Part 3     |              |              |              |      L!!!!R  |              |
         Part 4     |              |              |     R!!!!!R  |              |              |
         Part 5     |              |              |              | L!!!!!L      |              |
         Part 6     |              |              |              |    L!!!!!!L  |              |
         Part 8     |              |              |              | R!!!!!!L     |              |
         Chorus 7   |              |              |              |         R!!!L|              |
Pack 1   Chorus 4   |....R========L|..............|..............|...L========R*|**            |
         Part 6     |              |              |              |             *|**............|
Pack 2   Part 8     |..............|..............|.L======L**** |              |              |
         Chorus 6   |              |              |         ****.|...L======L...|..............|
Pack 3   Lead 2     |...R========L.|..............|..R==========R|.R==========L.|..............|
Pack 4   Lead 3     |..............|....R========L|.R===========L|.L==========L.|..............|
Pack 5   Part 3     |***           |              |              |             *|**............|
         Part 7     |***...........|..............|.R=======R****|              |              |
         Chorus 14  |              |              |          ****|..R========L.*|**            |
Pack 6   Part 6     |...R====L.....|..R========L**|**            |              |              |
         Chorus 3   |              |            **|**............|...L========L.|**            |
         Chorus 13  |              |              |              |              |**............|
Pack 7   Chorus 8   |..............|.........L--L.|...R=========R|..R=====L**** |              |
         Part 8     |              |              |              |         ****.|..............|
Pack 8   Lead 4     |...R========R.|....L========R|..............|.L===========R|..............|
Pack 9   Part 5     |......L======L|****          |              |              |              |
         Part 4     |              |****.L======L*|****          |              |              |
         Part 1     |              |             *|****..........|...R=======R..|..............|
Pack 10  Chorus 13  |........L==R**|**            |              |              |              |
         Part 2     |            **|**..R======R**|**            |              |              |
         Chorus 1   |              |            **|**............|.R=======R..**|**            |
         Chorus 12  |              |              |              |            **|**............|
Pack 11  Lead 1     |..............|..............|.R===========L|..R==========R|..............|
Pack 12  Chorus 9   |.L=========L..|.....L=======R|****          |              |              |
         Chorus 11  |              |              |****R===L**** |              |              |
         Chorus 5   |              |              |         ****.|..L========L..|..............|

                    |S10 4m        |S11 8m        |S12 4m        |S13 10m       |S14 7m        |
                    |1:19:00       |1:23:00       |1:31:00       |1:35:00       |1:45:00       |
Pack 1   Part 6     |.......R====L.|....L=======L.|.R====R.......|..............|..............|
Pack 2   Chorus 6   |..............|...R-----R....|.....L-------R|..............|....R========R|
Pack 3   Lead 2     |..R==========R|..L==========L|..............|.R===========L|..R==========L|
Pack 4   Lead 3     |..............|..............|....L========R|....L========L|..L==========L|
Pack 5   Part 3     |......L======L|..L=========L.|..............|..............|..............|
Pack 6   Part 4     |         *****|**R=====R.....|....R=======R.|..............|..............|
         Chorus 13  |..L=====R*****|**            |              |              |              |
Pack 7   Part 8     |...L====L.....|..L------R....|..............|..............|..R========L..|
Pack 8   Lead 4     |..............|.R===========L|..............|.R==========R.|..............|
Pack 9   Part 1     |..............|..............|..............|..R=======R...|..L=======R...|
Pack 10  Chorus 12  |..R-----R.....|.........L===L|***********   |              |              |
         Part 5     |              |              |***********...|..............|..R=======R***|
         Chorus 14  |              |              |              |              |           ***|
Pack 11  Lead 1     |.R===========L|..............|..............|..............|.L==========R.|
Pack 12  Chorus 11  |              |              |              |             *|*****R======L*|
         Chorus 5   |..R------L....|..............|..R=======R***|**            |              |
         Part 7     |              |              |           ***|**R=========L*|*****         |
         Chorus 10  |              |              |              |              |             *|

                    |S15 6m        |S16 8m        |S17 5m        |S18 5m        |
                    |1:52:00       |1:58:00       |2:06:00       |2:11:00       |
NO MIC   Part 2     |              |              |              |      L!!!!L  |
         Part 7     |              |              |              |   L!!!!L     |
         Chorus 11  |              |              |              |         R!!L |
Pack 1   Part 6     |..............|..............|......R======L|.L====L.......|
Pack 2   Chorus 6   |.............*|***           |              |              |
         Part 2     |             *|***....R=====L|******        |              |
         Chorus 8   |              |              |******..L---R.|..L=======L...|
Pack 3   Lead 2     |..............|..L=========R.|...R=========L|..L==========L|
Pack 4   Lead 3     |..L========L..|..............|.R===========R|.L==========L.|
Pack 5   Part 3     |..............|....R=====L...|..............|.......R=====R|
Pack 6   Part 4     |..............|..L=========L.|.R=========R..|..L--------R..|
Pack 7   Part 8     |.L====R.......|....L-------L.|..............|..R=========R.|
Pack 8   Lead 4     |..............|.R========R...|.R========L...|.L========R...|
Pack 9   Part 1     |..............|..............|..............|..R=====L.....|
Pack 10  Part 5     |**            |              |              |              |
         Chorus 14  |**............|..............|..............|...R========L.|
Pack 11  Lead 1     |....R========L|.R=========R..|..............|....R========R|
Pack 12  Chorus 11  |****          |              |              |              |
         Chorus 10  |****..........|..............|..L----L......|....R=======R.|

BEFORE THE SHOW
Pack 1 onto Part 7
Pack 2 onto Chorus 5
Pack 3 onto Lead 2
Pack 4 onto Lead 3
Pack 5 onto Part 3
Pack 6 onto Part 4
Pack 7 onto Chorus 2
Pack 8 onto Lead 4
Pack 9 onto Part 5
Pack 10 onto Chorus 13
Pack 11 onto Lead 1
Pack 12 onto Chorus 1

STAGE LEFT SWAPS
  Start     Done  Scene     Pack  Who  Job                                      First due on
   4:18     6:18  S1           2  Jo   Off Chorus 5, onto Part 8                Part 8 at 6:42
   4:39     6:39  S1           3  Sam  Off Lead 2, onto Chorus 6                Chorus 6 at 7:51
   5:00     7:00  S2           9  Kit  Off Part 5, onto Chorus 12               Chorus 12 at 7:51
  10:09    13:09  S2          10  Jo   FROM RIGHT (off Chorus 13), onto Part 1  Part 1 at 14:08
  12:26    15:26  S2          12  Sam  Off Chorus 1, CARRY RIGHT for Chorus 9   Chorus 9 at 22:04
  13:00    15:00  S3           9  Kit  Off Chorus 12, onto Part 5               Part 5 at 15:51
  19:18    21:18  S3           3  Jo   Off Chorus 6, onto Lead 2                Lead 2 at 21:21
  19:18    22:18  S3           7  Sam  Off Chorus 2, CARRY RIGHT for Chorus 8   Chorus 8 at 26:51
  20:26    23:26  S3          10  Kit  Off Part 1, CARRY RIGHT for Chorus 7     Chorus 7 at 26:25
  29:26    31:26  S5          10  Jo   Off Chorus 7, onto Chorus 13             Chorus 7 at 34:17
  40:00    42:00  S7           9  Jo   Off Part 5, onto Part 4                  Part 4 at 42:30
  46:00    48:00  S7           6  Jo   Off Part 6, onto Chorus 3                Chorus 3 at 57:42
  46:30    49:30  S7           9  Sam  Off Part 4, CARRY RIGHT for Part 1       Part 4 at 50:12
  52:48    54:48  S8           2  Jo   Off Part 8, onto Chorus 6                Part 8 at 56:34
  52:48    54:48  S8          12  Sam  Off Chorus 11, onto Chorus 5             Chorus 5 at 57:08
1:01:09  1:03:09  S9           7  Jo   Off Chorus 8, onto Part 8                Part 8 at 1:19:51
1:03:52  1:05:52  S9           5  Jo   Off Chorus 14, onto Part 3               Part 3 at 1:20:42
1:04:00  1:06:00  Interval     6  Sam  Off Chorus 3, onto Chorus 13             Chorus 13 at 1:19:34
1:31:00  1:34:00  S12         10  Jo   Off Chorus 12, CARRY RIGHT for Part 5    Part 5 at 1:46:00
1:44:18  1:47:18  S13         12  Jo   Off Part 7, CARRY RIGHT for Chorus 11    Chorus 11 at 1:47:30
1:51:30  1:53:30  S14         12  Jo   Off Chorus 11, onto Chorus 10            Chorus 11 at 1:53:42
2:06:00  2:08:00  S17          2  Jo   Off Part 2, onto Chorus 8                Chorus 8 at 2:08:51

STAGE RIGHT SWAPS
  Start     Done  Scene  Pack  Who  Job                                      First due on
   3:13     5:13  S1        6  Pat  Off Part 4, onto Part 2                  Part 4 at 6:42
   3:56     5:56  S1        1  Raj  Off Part 7, onto Chorus 4                Chorus 4 at 6:42
  10:09    13:09  S2       10  Pat  Off Chorus 13, CARRY LEFT for Part 1     Part 1 at 14:08
  12:26    15:26  S2       12  Raj  FROM LEFT (off Chorus 1), onto Chorus 9  Chorus 9 at 22:04
  13:00    15:00  S3        6  Tia  Off Part 2, onto Part 6                  Part 6 at 15:17
  19:18    22:18  S3        7  Pat  FROM LEFT (off Chorus 2), onto Chorus 8  Chorus 8 at 26:51
  20:26    23:26  S3       10  Raj  FROM LEFT (off Part 1), onto Chorus 7    Chorus 7 at 26:25
  31:35    33:35  S5        5  Pat  Off Part 3, onto Part 7                  Part 7 at 47:38
  38:52    40:52  S6       10  Pat  Off Chorus 13, onto Part 2               Part 2 at 42:00
  46:00    48:00  S7       10  Pat  Off Part 2, onto Chorus 1                Part 2 at 48:17
  46:30    49:30  S7        9  Raj  FROM LEFT (off Part 4), onto Part 1      Part 4 at 50:12
  47:00    49:00  S8       12  Tia  Off Chorus 9, onto Chorus 11             Chorus 11 at 49:34
  53:26    55:26  S8        5  Pat  Off Part 7, onto Chorus 14               Chorus 14 at 57:08
1:03:18  1:05:18  S9       10  Pat  Off Chorus 1, onto Chorus 12             Chorus 12 at 1:19:34
1:03:52  1:05:52  S9        1  Raj  Off Chorus 4, onto Part 6                Part 6 at 1:21:00
1:21:35  1:23:35  S10       6  Pat  Off Chorus 13, onto Part 4               Part 4 at 1:24:08
1:31:00  1:34:00  S12      10  Pat  FROM LEFT (off Chorus 12), onto Part 5   Part 5 at 1:46:00
1:34:09  1:36:09  S12      12  Pat  Off Chorus 5, onto Part 7                Part 7 at 1:36:25
1:44:18  1:47:18  S13      12  Pat  FROM LEFT (off Part 7), onto Chorus 11   Chorus 11 at 1:47:30
1:50:30  1:52:30  S14      10  Pat  Off Part 5, onto Chorus 14               Chorus 14 at 2:12:04
1:57:35  1:59:35  S15       2  Pat  Off Chorus 6, onto Part 2                Part 2 at 2:02:00
