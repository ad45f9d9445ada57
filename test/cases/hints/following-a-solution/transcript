>>> load dale.txt
Loaded 1 valley from dale.txt.

== Valley 9: Broad Dale ==
There's room here, and stock to spare.

Climb from the station S, at height 0, to the summit ▲ on K3, at height 48.
Each piece may rise or fall by 3 at most. Crossings need a clearance of 6.
The train is an engine and 8 cars, each one piece long. To pass above its
own tail, it needs a loop of at most 8 pieces.

          A     B     C     D     E     F     G     H     I     J     K     L

 1       12    14    19    19    23    25    26    30    31    35    35    38

 2       11    15    14    17    21    25    26    27    32    31    36    37

 3        7    10    13    17    17    21    24    25    45    46   ▲48    34

 4        7     9    11    14    16    18    22    24    44    28    31    35

 5        5     6    11    10    25    23    22    21    42    27    29    31

 6        4     4     8    10    28    14    20    21    41    24    24    29
     0
 7  S──>  3     6     9    12    13    16    19    17    39    20    22    27

 8        1     4     7    11    33    34    36    37    38    25    25    28

 9        4     8    11    10    13    15    18    21    24    25    26    30

10        6     9    13    15    16    19    22    22    27    29    32    34

In stock: 30 straights, 30 curves, 10 bridges, 10 tunnels.
At height 0, heading east into A7 (ground 3). Fits: s l r t+2 t+1 t t-1 t-2 t-3

>>> hint
The surveyor would lay: s

>>> s s s s s s l s l s l s
          A     B     C     D     E     F     G     H     I     J     K     L

 1       12    14    19    19    23    25    26    30    31    35    35    38

 2       11    15    14    17    21    25    26    27    32    31    36    37

 3        7    10    13    17    17    21    24    25    45    46   ▲48    34

 4        7     9    11    14    16    18    22    24    44    28    31    35
                                   25    23    22
 5        5     6    11    10     ╭───────────╮    21    42    27    29    31
                                  │28         │20
 6        4     4     8    10     │    14     │    21    41    24    24    29
     0     3     6     9     12   v13    16   │19
 7  S─────────────────────────────────────────╯    17    39    20    22    27

 8        1     4     7    11    33    34    36    37    38    25    25    28

 9        4     8    11    10    13    15    18    21    24    25    26    30

10        6     9    13    15    16    19    22    22    27    29    32    34

In stock: 21 straights, 27 curves, 10 bridges, 10 tunnels.
At height 28, heading south into E7 (ground 13). Fits: b+3 b+2 b+1 b b-1 b-2 b-3

>>> hint
The surveyor would lay: b+3

>>> b+3 l s s s l s s s s r s s
          A     B     C     D     E     F     G     H     I     J     K     L

 1       12    14    19    19    23    25    26    30    31    35    35    38

 2       11    15    14    17    21    25    26    27    32    31    36    37
                                                           45    46    48
 3        7    10    13    17    17    21    24    25     ╭───────────▲    34
                                                          │44
 4        7     9    11    14    16    18    22    24     │    28    31    35
                                   25    23    22         │42
 5        5     6    11    10     ╭───────────╮    21     │    27    29    31
                                  │28         │20         │41
 6        4     4     8    10     │    14     │    21     │    24    24    29
     0     3     6     9     12   ║31/13 16   │19         │39
 7  S─────────────────────────────║───────────╯    17     │    20    22    27
                                  │33    34    36    37   │38
 8        1     4     7    11     ╰───────────────────────╯    25    25    28

 9        4     8    11    10    13    15    18    21    24    25    26    30

10        6     9    13    15    16    19    22    22    27    29    32    34

In stock: 12 straights, 24 curves, 9 bridges, 10 tunnels.

 48                                                                            ╭──▲
 47                                                                            │░░
 46                                                                         ╭──╯░░
 45                                                                      ╭──╯░░░░░
 44                                                                   ╭──╯░░░░░░░░
 43                                                                   │░░░░░░░░░░░
 42                                                                ╭──╯░░░░░░░░░░░
 41                                                             ╭──╯░░░░░░░░░░░░░░
 40                                                             │░░░░░░░░░░░░░░░░░
 39                                                          ╭──╯░░░░░░░░░░░░░░░░░
 38                                                       ╭──╯░░░░░░░░░░░░░░░░░░░░
 37                                                    ╭──╯░░░░░░░░░░░░░░░░░░░░░░░
 36                                                 ╭──╯░░░░░░░░░░░░░░░░░░░░░░░░░░
 35                                                 │░░░░░░░░░░░░░░░░░░░░░░░░░░░░░
 34                                              ╭──╯░░░░░░░░░░░░░░░░░░░░░░░░░░░░░
 33                                           ╭──╯░░░░░░░░░░░░░░░░░░░░░░░░░░░░░░░░
 32                                           │░░░░░░░░░░░░░░░░░░░░░░░░░░░░░░░░░░░
 31                 x                      ╭══╯░░░░░░░░░░░░░░░░░░░░░░░░░░░░░░░░░░░
 30                                        │╎ ░░░░░░░░░░░░░░░░░░░░░░░░░░░░░░░░░░░░
 29                                        │╎ ░░░░░░░░░░░░░░░░░░░░░░░░░░░░░░░░░░░░
 28                                     ╭──╯╎ ░░░░░░░░░░░░░░░░░░░░░░░░░░░░░░░░░░░░
 27                                     │░░ ╎ ░░░░░░░░░░░░░░░░░░░░░░░░░░░░░░░░░░░░
 26                                     │░░ ╎ ░░░░░░░░░░░░░░░░░░░░░░░░░░░░░░░░░░░░
 25                                  ╭──╯░░ ╎ ░░░░░░░░░░░░░░░░░░░░░░░░░░░░░░░░░░░░
 24                                  │░░░░░ ╎ ░░░░░░░░░░░░░░░░░░░░░░░░░░░░░░░░░░░░
 23                               ╭──╯░░░░░ ╎ ░░░░░░░░░░░░░░░░░░░░░░░░░░░░░░░░░░░░
 22                            ╭──╯░░░░░░░░ ╎ ░░░░░░░░░░░░░░░░░░░░░░░░░░░░░░░░░░░░
 21                            │░░░░░░░░░░░ ╎ ░░░░░░░░░░░░░░░░░░░░░░░░░░░░░░░░░░░░
 20                         ╭──╯░░░░░░░░░░░ ╎ ░░░░░░░░░░░░░░░░░░░░░░░░░░░░░░░░░░░░
 19                      ╭──╯░░░░░░░░░░░░░░ ╎ ░░░░░░░░░░░░░░░░░░░░░░░░░░░░░░░░░░░░
 18                      │░░░░░░░░░░░░░░░░░ ╎ ░░░░░░░░░░░░░░░░░░░░░░░░░░░░░░░░░░░░
 17                      │░░░░░░░░░░░░░░░░░ ╎ ░░░░░░░░░░░░░░░░░░░░░░░░░░░░░░░░░░░░
 16                   ╭──╯░░░░░░░░░░░░░░░░░ ╎ ░░░░░░░░░░░░░░░░░░░░░░░░░░░░░░░░░░░░
 15                   │░░░░░░░░░░░░░░░░░░░░ ╎ ░░░░░░░░░░░░░░░░░░░░░░░░░░░░░░░░░░░░
 14                   │░░░░░░░░░░░░░░░░░░░░ ╎ ░░░░░░░░░░░░░░░░░░░░░░░░░░░░░░░░░░░░
 13                ╭──╯░░░░░░░░░░░░░░░░░░░░ x ░░░░░░░░░░░░░░░░░░░░░░░░░░░░░░░░░░░░
 12             ╭──╯░░░░░░░░░░░░░░░░░░░░░░░░░░░░░░░░░░░░░░░░░░░░░░░░░░░░░░░░░░░░░░
 11             │░░░░░░░░░░░░░░░░░░░░░░░░░░░░░░░░░░░░░░░░░░░░░░░░░░░░░░░░░░░░░░░░░
 10             │░░░░░░░░░░░░░░░░░░░░░░░░░░░░░░░░░░░░░░░░░░░░░░░░░░░░░░░░░░░░░░░░░
  9          ╭──╯░░░░░░░░░░░░░░░░░░░░░░░░░░░░░░░░░░░░░░░░░░░░░░░░░░░░░░░░░░░░░░░░░
  8          │░░░░░░░░░░░░░░░░░░░░░░░░░░░░░░░░░░░░░░░░░░░░░░░░░░░░░░░░░░░░░░░░░░░░
  7          │░░░░░░░░░░░░░░░░░░░░░░░░░░░░░░░░░░░░░░░░░░░░░░░░░░░░░░░░░░░░░░░░░░░░
  6       ╭──╯░░░░░░░░░░░░░░░░░░░░░░░░░░░░░░░░░░░░░░░░░░░░░░░░░░░░░░░░░░░░░░░░░░░░
  5       │░░░░░░░░░░░░░░░░░░░░░░░░░░░░░░░░░░░░░░░░░░░░░░░░░░░░░░░░░░░░░░░░░░░░░░░
  4       │░░░░░░░░░░░░░░░░░░░░░░░░░░░░░░░░░░░░░░░░░░░░░░░░░░░░░░░░░░░░░░░░░░░░░░░
  3    ╭──╯░░░░░░░░░░░░░░░░░░░░░░░░░░░░░░░░░░░░░░░░░░░░░░░░░░░░░░░░░░░░░░░░░░░░░░░
  2    │░░░░░░░░░░░░░░░░░░░░░░░░░░░░░░░░░░░░░░░░░░░░░░░░░░░░░░░░░░░░░░░░░░░░░░░░░░
  1    │░░░░░░░░░░░░░░░░░░░░░░░░░░░░░░░░░░░░░░░░░░░░░░░░░░░░░░░░░░░░░░░░░░░░░░░░░░
  0 ───╯░░░░░░░░░░░░░░░░░░░░░░░░░░░░░░░░░░░░░░░░░░░░░░░░░░░░░░░░░░░░░░░░░░░░░░░░░░
    ░░░░░░░░░░░░░░░░░░░░░░░░░░░░░░░░░░░░░░░░░░░░░░░░░░░░░░░░░░░░░░░░░░░░░░░░░░░░░░
     S  A7 B7 C7 D7 E7 F7 G7 G6 G5 F5 E5 E6 E7 E8 F8 G8 H8 I8 I7 I6 I5 I4 I3 J3 K3

The train sets off (@ is the engine, o a car).
  A7 straight  3  @........................
  B7 straight  6  o@.......................
  C7 straight  9  oo@......................
  D7 straight 12  ooo@.....................
  E7 straight 13  oooo@....................
  F7 straight 16  ooooo@...................
  G7 curve    19  oooooo@..................
  G6 straight 20  ooooooo@.................
  G5 curve    22  oooooooo@................
  F5 straight 23  .oooooooo@...............
  E5 curve    25  ..oooooooo@..............
  E6 straight 28  ...oooooooo@.............
  E7 bridge   31  ....oooooooo@............  passes 18 above its last car!
  E8 curve    33  .....oooooooo@...........
  F8 straight 34  ......oooooooo@..........
  G8 straight 36  .......oooooooo@.........
  H8 straight 37  ........oooooooo@........
  I8 curve    38  .........oooooooo@.......
  I7 straight 39  ..........oooooooo@......
  I6 straight 41  ...........oooooooo@.....
  I5 straight 42  ............oooooooo@....
  I4 straight 44  .............oooooooo@...
  I3 curve    45  ..............oooooooo@..
  J3 straight 46  ...............oooooooo@.
  K3 straight 48  ................oooooooo@

The owner's photograph, taken over E7:

          A     B     C     D     E     F     G     H     I     J     K     L

 1       12    14    19    19    23    25    26    30    31    35    35    38

 2       11    15    14    17    21    25    26    27    32    31    36    37
                                                           45    46    48
 3        7    10    13    17    17    21    24    25     ╭───────────▲    34
                                                          │44
 4        7     9    11    14    16    18    22    24     │    28    31    35
                                   25    23    22         │42
 5        5     6    11    10     o─────o─────o    21     │    27    29    31
                                  │28         │20         │41
 6        4     4     8    10     o    14     o    21     │    24    24    29
     0     3     6     9     12   ║31/13 16   │19         │39
 7  S─────────────────────────────@─────o─────o    17     │    20    22    27
                                  │33    34    36    37   │38
 8        1     4     7    11     ╰───────────────────────╯    25    25    28

 9        4     8    11    10    13    15    18    21    24    25    26    30

10        6     9    13    15    16    19    22    22    27    29    32    34

SOLVED, with a perfect line: the engine passes above its own last car.
Type valleys to see which are left.

>>> hint
The surveyor has nothing to add: this line wins.

