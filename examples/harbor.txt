packs: 2
change: 2m
cross: 1m
left crew: Sam, Mary Jo
right crew: Pat, Raj

Scene | Harbor 12m | Inn 8m |
Ada   |==L         |        |
Ben   |===L        |        |
Cora  |     L======|===L    |
Dev   |       R===R|        |
Elif  |            |  R===R |
