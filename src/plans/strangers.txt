3333333333332222222222222222333333333333
,,,,,,,,,,,,,,,,,,,,,,,,,,,,,,,,,,,,,,,,
,,,,,,,,,,,,,,,,,,,,,,,,,,,,,,,,,,,,,,,,
,,,,,,,,,,,,,________^^^^___,,,,,,,,,,,,
_____________~~~~~~~~~~~~~~~____________
~~~~~~~~~~~~~~~~~~~~~~~~~~~~~~~~~~~~~~~~
~~~~~~~~~~~~~~~~~~~~~~~~~~~~~~~~~~~~~~~~
~~~~~~~~~~~~~~~~~~~~~~~~~~~~~~~~~~~~~~~~
~~~~~~~~~~~~~=======///=====~~~~~~~~~~~~
=============...............============
..........###...............###.........
...........##................##.........
........................................
........................................
........................................
............##..............O...........
...........####............OOO..........
##..........###.............O...........
###.....................................
