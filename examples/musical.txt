packs: 12
change: 2m
cross: 1m
left crew: Jo
right crew: Pat

Scene     |S1 5m         |S2 8m         |S3 8m         |S4 5m         |S5 6m         |
Lead 1    |              | L===========L|              | L========L   |   R========R |
Lead 2    |   L========L |              |              | L==========R |  R=========R |
Lead 3    |   R=========L|  L=========R |              | R==========R | R===========L|
Lead 4    |    L========L| L===========R| R===========R|   L=========R|              |
Part 1    |              |              |  L========L  |              |     L------L |
Part 2    |              |       R=====R|              |              |              |
Part 3    |   L======R   |   R======L   |    R========R| R======R     |  R=========R |
Part 4    |   L====R     |   R--------R |              |              |              |
Part 5    |      L======L|              |     L======R |              |              |
Part 6    |              |              |    R====L    |              |              |
Part 7    | R========R   |   R-------L  |              |              |              |
Part 8    |              |   L=========L|              |              |              |
Chorus 1  |              |  L=========L |              |              |  R-------R   |
Chorus 2  |   L==L       |        L==L  | R--------L   |              |        R---R |
Chorus 3  |       L--L   |              |              |       R----R | R--R         |
Chorus 4  |              |   R=========L|              | R------R     |   R=========R|
Chorus 5  | L=========L  |              |              |              | L--------L   |
Chorus 6  |              |     L====L   |       L==L   |       R---R  |  L---------L |
Chorus 7  |              |              |    R-------L |              | R=====L      |
Chorus 8  |              |  R---R       |      R--L    |              |  R========R  |
Chorus 9  |              |              |              |   R========R | R------L     |
Chorus 10 |              |         R---R|              |              |              |
Chorus 11 |              | L------R     |              |  R-------L   |              |
Chorus 12 |        R---L |     L=======L|              |              |  R--R        |
Chorus 13 |        L====L| L------R     |              |              |              |
Chorus 14 |              |    R------R  |     R---R    |              |              |

Scene     |S6 8m         |S7 7m         |S8 9m         |S9 8m         |Interval 15m  |
Lead 1    |              |              | R===========L|  R==========R|              |
Lead 2    |   R========L |              |  R==========R| R==========L |              |
Lead 3    |              |    R========L| R===========L| L==========L |              |
Lead 4    |   R========R |    L========R|              | L===========R|              |
Part 1    |              |              |              |   R=======R  |              |
Part 2    |              |    R======R  |  R-------R   |    L=====L   |              |
Part 3    |              |              |              |      L====R  |              |
Part 4    |              |     L======L |     R=====R  | L---------L  |              |
Part 5    |      L======L|              |              | L=====L      |              |
Part 6    |   R====L     |  R========L  |              |    L======L  |              |
Part 7    |              |              | R=======R    |   R---------R|              |
Part 8    |              |              | L======L     | R======L     |              |
Chorus 1  |              |              |              | R=======R    |              |
Chorus 2  |        R----R|              |              |   L---------R|              |
Chorus 3  |              |              |              |   L========L |              |
Chorus 4  |    R========L|              |              |   L========R |              |
Chorus 5  |   L----L     |              |              |  L========L  |              |
Chorus 6  |   R-------R  |              |              |   L======L   |              |
Chorus 7  |    R---L     |     R-------L|              |         R===L|              |
Chorus 8  |              |         L--L |   R=========R|  R=====L     |              |
Chorus 9  | L=========L  |     L=======R|              |     R----L   |              |
Chorus 10 |              |       R--R   |              |     R-----R  |              |
Chorus 11 |   R------L   |              |    R===L     |   L----R     |              |
Chorus 12 |  R--R        |      R--R    |    L-----R   |  R-------L   |              |
Chorus 13 |        L==R  |              |   R------R   |      L------L|              |
Chorus 14 |              |              |              |  R========L  |              |

Scene     |S10 4m        |S11 8m        |S12 4m        |S13 10m       |S14 7m        |
Lead 1    | R===========L|              |              |              | L==========R |
Lead 2    |  R==========R|  L==========L|              | R===========L|  R==========L|
Lead 3    |              |              |    L========R|    L========L|  L==========L|
Lead 4    |              | R===========L|              | R==========R |              |
Part 1    |              |              |              |  R=======R   |  L=======R   |
Part 3    |      L======L|  L=========L |              |              |              |
Part 4    |              |  R=====R     |    R=======R |              |              |
Part 5    |              |       L----L |              |              |  R=======R   |
Part 6    |       R====L |    L=======L | R====R       |              |              |
Part 7    |              |              |              |  R=========L |              |
Part 8    |   L====L     |  L------R    |              |              |  R========L  |
Chorus 1  |   L-----L    |              |              |              |              |
Chorus 2  |  R---------R |              |              |              | L----L       |
Chorus 5  |  R------L    |              |  R=======R   |              |              |
Chorus 6  |              |   R-----R    |     L-------R|              |    R========R|
Chorus 7  |              | L-----L      |              |              |              |
Chorus 8  |              |              |              |    L-----R   |              |
Chorus 9  |              |              |              |              |    L--------R|
Chorus 10 |              | R---------R  |              |              |              |
Chorus 11 |              |   R---------R|              |              |     R======L |
Chorus 12 |  R-----R     |         L===L|              |              |   R---------R|
Chorus 13 |  L=====R     |              |              |              |              |

Scene     |S15 6m        |S16 8m        |S17 5m        |S18 5m        |
Lead 1    |    R========L| R=========R  |              |    R========R|
Lead 2    |              |  L=========R |   R=========L|  L==========L|
Lead 3    |  L========L  |              | R===========R| L==========L |
Lead 4    |              | R========R   | R========L   | L========R   |
Part 1    |              |              |              |  R=====L     |
Part 2    |      L-----R |       R=====L|              |      L====L  |
Part 3    |              |    R=====L   |              |       R=====R|
Part 4    |              |  L=========L | R=========R  |  L--------R  |
Part 5    |              |              |              |     R----R   |
Part 6    |              |              |      R======L| L====L       |
Part 7    |              |              |              |   L====L     |
Part 8    | L====R       |    L-------L |              |  R=========R |
Chorus 1  |              |              |              |    R--------L|
Chorus 2  |  R---------L |              |    R------L  |  R------R    |
Chorus 3  |              |              |              |      L----R  |
Chorus 4  |              | R---L        |              |  R---------L |
Chorus 5  |    L-------R |              |              | R---------L  |
Chorus 6  |              |              |              | R---------R  |
Chorus 7  |              |              |              |     R-----R  |
Chorus 8  |              |              |        L---R |  L=======L   |
Chorus 9  | L---------R  |              | R-------R    |        R----R|
Chorus 10 |              |              |  L----L      |    R=======R |
Chorus 11 |    L--L      |              |              |         R==L |
Chorus 12 |              |              |              | L------L     |
Chorus 13 |     L------R |              |              |     R-------R|
Chorus 14 |              |              |              |   R========L |
