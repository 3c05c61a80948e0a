4444433333322222222222222222333333444444
,,,,,,,,,,,,,,,,,,,,,,,,,,,,,,,,,,,,,,,,
,,,,,,,,,,,,,,,,,,,,,,,,,,,,,,,,________
______,,,,,,,,,,,,,,,,,,,,______~~~~~~~~
~~~~~~____________^^^^^^^_~~~~~~~~~~~~~~
~~~~~~~~~~~~~~~~~~~~~~~~~~~~~~~~~~~~~~~~
~~~~~~~~~~~~~~~~~~~~~~~~~~~~~~~~~~~~~~~~
~~~~~~~~~~~~~~~~~~~~~~~~~~~~~~~~========
=======~~~~~~~~~~~~~~~~~~~~=====....##..
.......============//======.....#..####.
..##...................#####...###..##..
.####.##########################........
..##...####................###..........
........................................
........................................
...O................................##..
..OO...............................###..
........................................
........................................
