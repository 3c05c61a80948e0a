5555444444333333333333334444445555556666
,,,,,,,,,,,,,,,,,,,,,,,,,,,,,,,,,,,,,,,,
________,,,,,,,,,,,,,,,,,,,,,,,,,,,,,,,,
~~~~~~~~____________^___________,,,,,,,,
~~~~~~~~~~~~~~~~~~~~~~~~~~~~~~~~________
~~~~~~~~~~~~~~~~~~~~~~~~~~~~~~~~~~~~~~~~
~~~~~~~~~~~~~~~~~~~~~~~~~~~~~~~~~~~~~~~~
=========~~~~~~~~~~~~~~~~~~~~~~~~~~~~~~~
..OOO....=====////////=========~~~~~~~~~
.OOOOO....OO............OO.....=========
..OOOOO..OOO............OOO.......##....
....OO....O..............OO......####...
..................................###...
........................................
...##...................................
..####..........................O.......
...###.........................OO.......
........................................
........................................
