.............hh.............
.........hh..hh..hh.........
.........hh..hh..hh.........
.........hh..hh..hh..hh.....
.........hh..hh..hh..hh.....
.........hh..hh..hh..hh.....
.........hhhhhh##hhhhhh.....
....hh...hhhhh#++#hhhhh.....
....hhh..hhhh#++++#hhhh.....
.....hhh.hhhh#++++#hhhh.....
......hhhhhhh#++++#hhhh.....
.......hhhhhhh#++#hhhhh.....
........hhhhhhh##hhhhhh.....
.........hhhhhh##hhhhhh.....
..........hhhhh##hhhhh......
...........hhhh##hhhh.......
...........hhhh##hhhh.......
...........hhhh##hhhh.......
...........hhh####hhh.......
...........hhhhhhhhhh.......
