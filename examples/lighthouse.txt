# The Lighthouse: six actors and three packs
packs: 3
change: 1m30s
cross: 1m

Scene  | Harbor 8m      | Inn 6m     | Interval 15m | Storm 9m         |
Ada    |=======L        |   =======R |              |====L      =====L |
Ben    |  ========R     |            |              |  ----====R       |
Cora   |-----L      ====|====R       |              |            R===R |
Dev    |    ===R   -----|-L          |              |=======R          |
Elif   |                | R========L |              |          ======L |
Femi   |                |     L==L   |              |------L           |
