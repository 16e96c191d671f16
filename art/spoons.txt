..####........ .............. .............. .............. ..............
.##++##....... .......####... .............. .............. ..............
.#++++#....... ......#++++#.. .............. .............. ..............
.#++++#....... .....#+++++#.. .....###...... .............. ..............
.#++++#....... .....#+++##... ....##.####... .............. ..............
..#++#........ ....#####.#... ...##..#+++#.. .....###...... ..............
...##......... ...##.....#... ...##..#+++#.. ....##..#..... ..............
...##......... ...##......... ...##...#++#.. ...##...##.... ....####......
...##......... ...##......... ...##....##... ...##...#+#... ...##...#.....
.rrrrrr....... .rrrrrr....... .rrrrrr...#... .rrrrrr.#+#... .rrrrrr.#.....
..r##r........ ..r##r........ ..r##r........ ..r##r...#.... ..r##r..+.....
...##......... ...##......... ...##......... ...##....#.... ...##.........
...##......... ...##......... ...##......... ...##......... ...##.........
..####........ ..####....o... ..####..o.o... ..####.o.o.o.. ..####.o.o.o.o
