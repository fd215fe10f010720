.......................................................................
................................................................######.
........................#########........................###########...
......................#############.....................########.......
......#..............###############...................#####...........
......#............###################...............#####.............
..######.........######################.............#####..............
.#######################.........#############....######...............
#######################...........#####################................
######################.............###################.................
#####################................################..................
#####################................#################.................
######################.............#####################...............
.######################...........###########.....#######..............
..######...#.......######........######.....#.......######.............
....................#################.................#######..........
......................##############...................#########.......
.......................############......................###########...
..............................................................#######..
.......................................................................
