7777666655544433222222233444555666677777
,,,,,,,,,,,,,,,,,,,,,,,,,,,,,,,,,,,,,,,,
,,,,,,,,,,,,,,,,,,,,,,,,,,,,,,,,,,,,,,,,
__________,,,,,,,,,,,,,,,,,,,,__________
~~~~~~~~~~____________________~~~~~~~~~~
~~~~~~~~~~~~~~~~~~~~~~~~~~~~~~~~~~~~~~~~
~~~~~~~~~~~~~~~~~~~~~~~~~~~~~~~~~~~~~~~~
~~~~~~~~~~~~~~~~~~~~~~~~~~~~~~~~~~~~~~~~
===//=====~~~~~~~~~~~~~~~~~~~~==========
.........#====================#.........
.........###................###.........
........###..................##.........
.........##...###......##....###........
..........#..#####....####....#.........
..........#...###......##.....#.........
..........##.................##.........
...........#.................#..........
.....O...........................OO.....
....OO..................................
