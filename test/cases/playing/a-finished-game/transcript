>>> s s l l l b+1 l s s
          A     B     C     D     E

 1        7     6     6     7     9
                 4     3
 2        4     ╭─────╮     5     7
     0     0    ║5/1  │2
 3  S───────────║─────╯     3     6
                │6     7     8
 4        3     ╰───────────▲     7

 5        6     7     7     7     6

In stock: 0 straights, 0 curves, 0 bridges, 0 tunnels.

  8                            ╭──▲
  7                         ╭──╯░░
  6                      ╭──╯░░░░░
  5        x          ╭══╯░░░░░░░░
  4                ╭──╯╎ ░░░░░░░░░
  3             ╭──╯░░ ╎ ░░░░░░░░░
  2          ╭──╯░░░░░ ╎ ░░░░░░░░░
  1       ╭──╯░░░░░░░░ x ░░░░░░░░░
  0 ──────╯░░░░░░░░░░░░░░░░░░░░░░░
    ░░░░░░░░░░░░░░░░░░░░░░░░░░░░░░
     S  A3 B3 C3 C2 B2 B3 B4 C4 D4

The train sets off (@ is the engine, o a car).
  A3 straight  0  @........
  B3 straight  1  o@.......
  C3 curve     2  oo@......
  C2 curve     3  ooo@.....
  B2 curve     4  oooo@....
  B3 bridge    5  .oooo@...  passes 4 above its last car!
  B4 curve     6  ..oooo@..
  C4 straight  7  ...oooo@.
  D4 straight  8  ....oooo@

The owner's photograph, taken over B3:

          A     B     C     D     E

 1        7     6     6     7     9
                 4     3
 2        4     o─────o     5     7
     0     0    ║5/1  │2
 3  S───────────@─────o     3     6
                │6     7     8
 4        3     ╰───────────▲     7

 5        6     7     7     7     6

SOLVED, with a perfect line: the engine passes above its own last car.
Type next for the next valley.

>>> next
== Valley 2: Mole's Meadow ==
There's no timber for bridges here. Dig first, and pass over the tunnel later.

Climb from the station S, at height 0, to the summit ▲ on E2, at height 6.
Each piece may rise or fall by 1 at most. Crossings need a clearance of 3.
The train is an engine and 6 cars, each one piece long. To pass above its
own tail, it needs a loop of at most 6 pieces.

          A     B     C     D     E     F

 1        1     2     3     3     3     5
     0
 2  S──>  0     1     2     4    ▲6     5

 3        0     1     2     4     5     5

 4        1     1     1     3     4     5

 5        2     1     2     3     5     6

In stock: 5 straights, 6 curves, 0 bridges, 2 tunnels.
At height 0, heading east into A2 (ground 0). Fits: s l r t-1

>>> s s l r s r t t+1 l l s l s
          A     B     C     D     E     F
                       3     3     3
 1        1     2     ╭───────────╮     5
     0     0     1    │2          ┆6/3   5
 2  S─────────────────╯     4     ▲─────╮
                                  ┆4    │5
 3        0     1     2     4     ┆     │
                                  │4    │5
 4        1     1     1     3     ╰─────╯

 5        2     1     2     3     5     6

In stock: 0 straights, 0 curves, 0 bridges, 0 tunnels.

  6                       x                ╭──▲
  5                      ░░░      ╭────────╯░░
  4                      ░░░╭┄┄───╯░░░░░░░░░░░
  3             ╭────────┄┄┄╯░░░░░░░░░░░░░░░x░
  2          ╭──╯░░░░░░░░░░░░░░░░░░░░░░░░░░░░░
  1       ╭──╯░░░░░░░░░░░░░░░░░░░░░░░░░░░░░░░░
  0 ──────╯░░░░░░░░░░░░░░░░░░░░░░░░░░░░░░░░░░░
    ░░░░░░░░░░░░░░░░░░░░░░░░░░░░░░░░░░░░░░░░░░
     S  A2 B2 C2 C1 D1 E1 E2 E3 E4 F4 F3 F2 E2

The train sets off (@ is the engine, o a car).
  A2 straight  0  @............
  B2 straight  1  o@...........
  C2 curve     2  oo@..........
  C1 curve     3  ooo@.........
  D1 straight  3  oooo@........
  E1 curve     3  ooooo@.......
  E2 tunnel    3  oooooo@......
  E3 tunnel    4  .oooooo@.....
  E4 curve     4  ..oooooo@....
  F4 curve     5  ...oooooo@...
  F3 straight  5  ....oooooo@..
  F2 curve     5  .....oooooo@.
  E2 straight  6  ......oooooo@  passes 3 above its last car!

The owner's photograph, taken over E2:

          A     B     C     D     E     F
                       3     3     3
 1        1     2     ╭───────────╮     5
     0     0     1    │2          ┆6/3   5
 2  S─────────────────╯     4     @─────o
                                  ┆4    │5
 3        0     1     2     4     o     o
                                  │4    │5
 4        1     1     1     3     o─────o

 5        2     1     2     3     5     6

SOLVED, with a perfect line: the engine passes above its own last car.
Type next for the next valley.

>>> next
== Valley 3: Long Viaduct ==
The river has cut a deep gorge, and the summit is on the wrong side of it.

Climb from the station S, at height 0, to the summit ▲ on D1, at height 13.
Each piece may rise or fall by 2 at most. Crossings need a clearance of 5.
The train is an engine and 8 cars, each one piece long. To pass above its
own tail, it needs a loop of at most 8 pieces.

          A     B     C     D     E     F     G

 1        6     7     9   ▲13    11    12    14

 2        4     6     7     6     6     8    13
     0
 3  S──>  0     2     3     3     2     7    11

 4        1     2     3     1     2     6    10

 5        4     6     5     6     6     9    10

 6        6     8     8    10    10    11    12

In stock: 6 straights, 7 curves, 3 bridges, 0 tunnels.
At height 0, heading east into A3 (ground 0). Fits: s l r b+2 b+1

>>> s s s s r r s l l l b+2 b+2 b+2 s
          A     B     C     D     E     F     G
                             13
 1        6     7     9     ▲    11    12    14
                            │12
 2        4     6     7     ║     6     8    13
     0     0     2     3    ║10/3  2
 3  S───────────────────────║─────╮     7    11
                       3    ║8/1  │2
 4        1     2     ╭─────║─────╯     6    10
                      │5    ║6
 5        4     6     ╰─────╯     6     9    10

 6        6     8     8    10    10    11    12

In stock: 0 straights, 2 curves, 0 bridges, 0 tunnels.

 13                                           ╭──▲
 12                                        ╭══╯░░
 11                                        │╎ ░░░
 10              x                      ╭══╯╎ ░░░
  9                                     │╎  ╎ ░░░
  8                       x          ╭══╯╎  ╎ ░░░
  7                                  │╎  ╎  ╎ ░░░
  6                               ╭──╯╎  ╎  ╎ ░░░
  5                            ╭──╯░░ ╎  ╎ ░░░░░░
  4                            │░░░░░ ╎  ╎ ░░░░░░
  3          ╭─────╮        ╭──╯░░░░░ ╎  x ░░░░░░
  2       ╭──╯░░░░░╰─────╮  │░░░░░░░░ ╎ ░░░░░░░░░
  1       │░░░░░░░░░░░░░░╰──╯░░░░░░░░ x ░░░░░░░░░
  0 ──────╯░░░░░░░░░░░░░░░░░░░░░░░░░░░░░░░░░░░░░░
    ░░░░░░░░░░░░░░░░░░░░░░░░░░░░░░░░░░░░░░░░░░░░░
     S  A3 B3 C3 D3 E3 E4 D4 C4 C5 D5 D4 D3 D2 D1

The train sets off (@ is the engine, o a car).
  A3 straight  0  @.............
  B3 straight  2  o@............
  C3 straight  3  oo@...........
  D3 straight  3  ooo@..........
  E3 curve     2  oooo@.........
  E4 curve     2  ooooo@........
  D4 straight  1  oooooo@.......
  C4 curve     3  ooooooo@......
  C5 curve     5  oooooooo@.....
  D5 curve     6  .oooooooo@....
  D4 bridge    8  ..oooooooo@...  passes 7 above car 4 of 8!
  D3 bridge   10  ...oooooooo@..  passes 7 above its last car!
  D2 bridge   12  ....oooooooo@.
  D1 straight 13  .....oooooooo@

The owner's photograph, taken over D3:

          A     B     C     D     E     F     G
                             13
 1        6     7     9     ▲    11    12    14
                            │12
 2        4     6     7     ║     6     8    13
     0     0     2     3    ║10/3  2
 3  S───────────────────────@─────o     7    11
                       3    ║8/1  │2
 4        1     2     o─────o─────o     6    10
                      │5    ║6
 5        4     6     o─────o     6     9    10

 6        6     8     8    10    10    11    12

SOLVED, with a perfect line: the engine passes above its own last car.
Type next for the next valley.

>>> next
== Valley 4: Shepherd's Wall ==
The valley ends in a wall. Gain your height before you meet it.

Climb from the station S, at height 0, to the summit ▲ on E4, at height 16.
Each piece may rise or fall by 2 at most. Crossings need a clearance of 4.
The train is an engine and 6 cars, each one piece long. To pass above its
own tail, it needs a loop of at most 6 pieces.

          A     B     C     D     E     F

 1        9     9     9    10    13    15

 2        5     6     8    10    12    15

 3        4     3     7    11    14    17

 4        0     1     7    12   ▲16    17
     0
 5  S──>  0     2     8    11    14    16

 6        6     8    10    13    12    15

In stock: 5 straights, 6 curves, 2 bridges, 1 tunnel.
At height 0, heading east into A5 (ground 0). Fits: s l r b+2 b+1 t-1 t-2

>>> s l b+2 b+2 r s s r s t-2 l l l s
          A     B     C     D     E     F

 1        9     9     9    10    13    15
                 6     8     10    12
 2        5     ╭─────────────────╮    15
                │6                │14
 3        4     ║     7    11     │    17
                ║4                │16/12 17
 4        0     ║     7    12     ▲─────╮
     0     0    ║2                │14   │16
 5  S───────────╯     8    11     ╰─────╯

 6        6     8    10    13    12    15

In stock: 0 straights, 0 curves, 0 bridges, 0 tunnels.

 17                                        ╭──╮
 16                                x    ╭──╯░░╰──▲
 15                               ░░░   │░░░░░░░░
 14                            ╭──╮░░╭──╯░░░░░░░░
 13                            │░░│░░│░░░░░░░░░░░
 12                         ╭──╯░░╰┄┄╯░░░░░░░░░x░
 11                         │░░░░░░░░░░░░░░░░░░░░
 10                      ╭──╯░░░░░░░░░░░░░░░░░░░░
  9                      │░░░░░░░░░░░░░░░░░░░░░░░
  8                   ╭──╯░░░░░░░░░░░░░░░░░░░░░░░
  7                   │░░░░░░░░░░░░░░░░░░░░░░░░░░
  6             ╭══───╯░░░░░░░░░░░░░░░░░░░░░░░░░░
  5             │╎ ░░░░░░░░░░░░░░░░░░░░░░░░░░░░░░
  4          ╭══╯╎ ░░░░░░░░░░░░░░░░░░░░░░░░░░░░░░
  3          │╎  ╎ ░░░░░░░░░░░░░░░░░░░░░░░░░░░░░░
  2       ╭──╯╎ ░░░░░░░░░░░░░░░░░░░░░░░░░░░░░░░░░
  1       │░░ ╎ ░░░░░░░░░░░░░░░░░░░░░░░░░░░░░░░░░
  0 ──────╯░░░░░░░░░░░░░░░░░░░░░░░░░░░░░░░░░░░░░░
    ░░░░░░░░░░░░░░░░░░░░░░░░░░░░░░░░░░░░░░░░░░░░░
     S  A5 B5 B4 B3 B2 C2 D2 E2 E3 E4 E5 F5 F4 E4

The train sets off (@ is the engine, o a car).
  A5 straight  0  @.............
  B5 curve     2  o@............
  B4 bridge    4  oo@...........
  B3 bridge    6  ooo@..........
  B2 curve     6  oooo@.........
  C2 straight  8  ooooo@........
  D2 straight 10  oooooo@.......
  E2 curve    12  .oooooo@......
  E3 straight 14  ..oooooo@.....
  E4 tunnel   12  ...oooooo@....
  E5 curve    14  ....oooooo@...
  F5 curve    16  .....oooooo@..
  F4 curve    17  ......oooooo@.
  E4 straight 16  .......oooooo@  passes 4 above car 4 of 6!

The owner's photograph, taken over E4:

          A     B     C     D     E     F

 1        9     9     9    10    13    15
                 6     8     10    12
 2        5     ╭─────────────────o    15
                │6                │14
 3        4     ║     7    11     o    17
                ║4                │16/12 17
 4        0     ║     7    12     @─────o
     0     0    ║2                │14   │16
 5  S───────────╯     8    11     o─────o

 6        6     8    10    13    12    15

SOLVED: the engine passes above car 4 of 6.
For a perfect line, make a loop of exactly 6 pieces.
Type next for the next valley.

>>> next
== Valley 5: The Corkscrew ==
A short train and a tall chimney: find the one slope that suits them both.

Climb from the station S, at height 0, to the summit ▲ on F2, at height 22.
Each piece may rise or fall by 2 at most. Crossings need a clearance of 6.
The train is an engine and 4 cars, each one piece long. To pass above its
own tail, it needs a loop of at most 4 pieces.

          A     B     C     D     E     F     G

 1        9    11    14    16    19    22    21

 2        7    10    14    15    19   ▲22    18
     0
 3  S──>  0     8    12    16    18    20    18

 4        0     6    10    12    15    19    20

 5        0     5     8    11    14    17    19

 6        4     6     8    12    16    18    20

In stock: 7 straights, 8 curves, 2 bridges, 2 tunnels.
At height 0, heading east into A3 (ground 0). Fits: s l r b+2 b+1 t-1 t-2

>>> r s b+2 l s l s s s r s t+2 t-1 r r r s
          A     B     C     D     E     F     G

 1        9    11    14    16    19    22    21
                       14    15    17    22/16 18
 2        7    10     ╭────────┄┄┄┄┄┄┄┄┄▲┄┄───╮
     0     0          │12               │20   │18
 3  S─────╮     8     │    16    18     ╰─────╯
          │0          │10
 4        │     6     │    12    15    19    20
          ║2          │8
 5        ║     5     │    11    14    17    19
          │4     6    │8
 6        ╰───────────╯    12    16    18    20

In stock: 0 straights, 1 curve, 1 bridge, 0 tunnels.

 22                                         x          ╭──▲
 21                                        ░░░         │░░
 20                                        ░░░      ╭──╯░░
 19                                        ░░░      │░░░░░
 18                                     ░░░░░░╭─────╯░░░░░
 17                                     ╭┄┄╮░░│░░░░░░░░░░░
 16                                     │░░╰┄┄╯░░░░░░░░░x░
 15                                  ╭──╯░░░░░░░░░░░░░░░░░
 14                               ╭──╯░░░░░░░░░░░░░░░░░░░░
 13                               │░░░░░░░░░░░░░░░░░░░░░░░
 12                            ╭──╯░░░░░░░░░░░░░░░░░░░░░░░
 11                            │░░░░░░░░░░░░░░░░░░░░░░░░░░
 10                         ╭──╯░░░░░░░░░░░░░░░░░░░░░░░░░░
  9                         │░░░░░░░░░░░░░░░░░░░░░░░░░░░░░
  8                   ╭─────╯░░░░░░░░░░░░░░░░░░░░░░░░░░░░░
  7                   │░░░░░░░░░░░░░░░░░░░░░░░░░░░░░░░░░░░
  6                ╭──╯░░░░░░░░░░░░░░░░░░░░░░░░░░░░░░░░░░░
  5                │░░░░░░░░░░░░░░░░░░░░░░░░░░░░░░░░░░░░░░
  4             ╭──╯░░░░░░░░░░░░░░░░░░░░░░░░░░░░░░░░░░░░░░
  3             │░░░░░░░░░░░░░░░░░░░░░░░░░░░░░░░░░░░░░░░░░
  2          ╭══╯░░░░░░░░░░░░░░░░░░░░░░░░░░░░░░░░░░░░░░░░░
  1          │╎ ░░░░░░░░░░░░░░░░░░░░░░░░░░░░░░░░░░░░░░░░░░
  0 ─────────╯╎ ░░░░░░░░░░░░░░░░░░░░░░░░░░░░░░░░░░░░░░░░░░
    ░░░░░░░░░░░░░░░░░░░░░░░░░░░░░░░░░░░░░░░░░░░░░░░░░░░░░░
     S  A3 A4 A5 A6 B6 C6 C5 C4 C3 C2 D2 E2 F2 G2 G3 F3 F2

The train sets off (@ is the engine, o a car).
  A3 curve     0  @................
  A4 straight  0  o@...............
  A5 bridge    2  oo@..............
  A6 curve     4  ooo@.............
  B6 straight  6  oooo@............
  C6 curve     8  .oooo@...........
  C5 straight  8  ..oooo@..........
  C4 straight 10  ...oooo@.........
  C3 straight 12  ....oooo@........
  C2 curve    14  .....oooo@.......
  D2 straight 15  ......oooo@......
  E2 tunnel   17  .......oooo@.....
  F2 tunnel   16  ........oooo@....
  G2 curve    18  .........oooo@...
  G3 curve    18  ..........oooo@..
  F3 curve    20  ...........oooo@.
  F2 straight 22  ............oooo@  passes 6 above its last car!

The owner's photograph, taken over F2:

          A     B     C     D     E     F     G

 1        9    11    14    16    19    22    21
                       14    15    17    22/16 18
 2        7    10     ╭────────┄┄┄┄┄┄┄┄┄@┄┄───o
     0     0          │12               │20   │18
 3  S─────╮     8     │    16    18     o─────o
          │0          │10
 4        │     6     │    12    15    19    20
          ║2          │8
 5        ║     5     │    11    14    17    19
          │4     6    │8
 6        ╰───────────╯    12    16    18    20

SOLVED, with a perfect line: the engine passes above its own last car.
Type next for the next valley.

>>> next
== Valley 6: Ore Road ==
A heavy train needs a gentle grade. At least its tail is long.

Climb from the station S, at height 0, to the summit ▲ on E3, at height 13.
Each piece may rise or fall by 1 at most. Crossings need a clearance of 4.
The train is an engine and 10 cars, each one piece long. To pass above its
own tail, it needs a loop of at most 10 pieces.

          A     B     C     D     E     F     G     H

 1        6     6     8     9    10    11    13    14

 2        5     5     7     9    11    11    13    14

 3        3     4     6     9   ▲13    11    12    13
     0
 4  S──>  0     3     5     8    10    11    10    12

 5        1     3     5     7     9     9     9    10

 6        2     3     6     8     6     7     8     9

 7        4     6     7     9    10     9     9    10

In stock: 8 straights, 9 curves, 3 bridges, 2 tunnels.
At height 0, heading east into A4 (ground 0). Fits: s l r b+1 t-1

>>> r s l s t+1 t+1 s s l r r s r s s r b+1 b+1 b+1 s
          A     B     C     D     E     F     G     H

 1        6     6     8     9    10    11    13    14

 2        5     5     7     9    11    11    13    14
                                   13
 3        3     4     6     9     ▲    11    12    13
     0     0                      │13
 4  S─────╮     3     5     8     ║    11    10    12
          │1                      ║12          9     10
 5        │     3     5     7     ║     9     ╭─────╮
          │2     3     4     5    ║11/6  7    │8    │9
 6        ╰────────┄┄┄┄┄┄┄┄┄┄┄┄───║───────────╯     │
                                  ║10    9     9    │10
 7        4     6     7     9     ╰─────────────────╯

In stock: 0 straights, 2 curves, 0 bridges, 0 tunnels.

 13                                                          ╭══───▲
 12                                                       ╭══╯╎ ░░░
 11                       x                            ╭══╯╎  ╎ ░░░
 10                                  ╭──╮  ╭──╮     ╭──╯╎  ╎  ╎ ░░░
  9                               ╭──╯░░╰──╯░░╰─────╯░░ ╎  ╎ ░░░░░░
  8                            ╭──╯░░░░░░░░░░░░░░░░░░░░ ╎ ░░░░░░░░░
  7                   ░░░   ╭──╯░░░░░░░░░░░░░░░░░░░░░░░ ╎ ░░░░░░░░░
  6                   ░░░╭──╯░░░░░░░░░░░░░░░░░░░░░░░░░░ x ░░░░░░░░░
  5                ░░░╭┄┄╯░░░░░░░░░░░░░░░░░░░░░░░░░░░░░░░░░░░░░░░░░
  4                ╭┄┄╯░░░░░░░░░░░░░░░░░░░░░░░░░░░░░░░░░░░░░░░░░░░░
  3             ╭──╯░░░░░░░░░░░░░░░░░░░░░░░░░░░░░░░░░░░░░░░░░░░░░░░
  2          ╭──╯░░░░░░░░░░░░░░░░░░░░░░░░░░░░░░░░░░░░░░░░░░░░░░░░░░
  1       ╭──╯░░░░░░░░░░░░░░░░░░░░░░░░░░░░░░░░░░░░░░░░░░░░░░░░░░░░░
  0 ──────╯░░░░░░░░░░░░░░░░░░░░░░░░░░░░░░░░░░░░░░░░░░░░░░░░░░░░░░░░
    ░░░░░░░░░░░░░░░░░░░░░░░░░░░░░░░░░░░░░░░░░░░░░░░░░░░░░░░░░░░░░░░
     S  A4 A5 A6 B6 C6 D6 E6 F6 G6 G5 H5 H6 H7 G7 F7 E7 E6 E5 E4 E3

The train sets off (@ is the engine, o a car).
  A4 curve     0  @...................
  A5 straight  1  o@..................
  A6 curve     2  oo@.................
  B6 straight  3  ooo@................
  C6 tunnel    4  oooo@...............
  D6 tunnel    5  ooooo@..............
  E6 straight  6  oooooo@.............
  F6 straight  7  ooooooo@............
  G6 curve     8  oooooooo@...........
  G5 curve     9  ooooooooo@..........
  H5 curve    10  oooooooooo@.........
  H6 straight  9  .oooooooooo@........
  H7 curve    10  ..oooooooooo@.......
  G7 straight  9  ...oooooooooo@......
  F7 straight  9  ....oooooooooo@.....
  E7 curve    10  .....oooooooooo@....
  E6 bridge   11  ......oooooooooo@...  passes 5 above its last car!
  E5 bridge   12  .......oooooooooo@..
  E4 bridge   13  ........oooooooooo@.
  E3 straight 13  .........oooooooooo@

The owner's photograph, taken over E6:

          A     B     C     D     E     F     G     H

 1        6     6     8     9    10    11    13    14

 2        5     5     7     9    11    11    13    14
                                   13
 3        3     4     6     9     ▲    11    12    13
     0     0                      │13
 4  S─────╮     3     5     8     ║    11    10    12
          │1                      ║12          9     10
 5        │     3     5     7     ║     9     o─────o
          │2     3     4     5    ║11/6  7    │8    │9
 6        ╰────────┄┄┄┄┄┄┄┄┄┄┄┄───@─────o─────o     o
                                  ║10    9     9    │10
 7        4     6     7     9     o─────o─────o─────o

SOLVED, with a perfect line: the engine passes above its own last car.
Type next for the next valley.

>>> next
== Valley 7: Widow's Knot ==
One loop won't be enough, and there isn't a piece to spare.

Climb from the station S, at height 0, to the summit ▲ on F4, at height 13.
Each piece may rise or fall by 1 at most. Crossings need a clearance of 3.
The train is an engine and 8 cars, each one piece long. To pass above its
own tail, it needs a loop of at most 8 pieces.

          A     B     C     D     E     F     G

 1        1     3     5     7     8     9    10
     0
 2  S──>  0     2     6     7     8     9    11

 3        1     3     6     7     9    10    11

 4        0     3     6     7     8   ▲13    10

 5        0     3     3     7    10    12    10

 6        2     3     4     8    11    11    12

In stock: 7 straights, 9 curves, 2 bridges, 2 tunnels.
At height 0, heading east into A2 (ground 0). Fits: s l r b+1 t-1

>>> r s s b+1 l s l b+1 r s s t+1 r r t-1 l l l s s
          A     B     C     D     E     F     G

 1        1     3     5     7     8     9    10
     0     0
 2  S─────╮     2     6     7     8     9    11
          │1
 3        │     3     6     7     9    10    11
          │0           6     7     8     13/9  10
 4        │     3     ╭──────────────┄┄┄▲┄┄───╮
          ║1          │5           10   │12/9 │10
 5        ║     3     ║     7     ╭───┄┄│┄┄───╯
          │2     3    ║4          │11   │11
 6        ╰───────────╯     8     ╰─────╯    12

In stock: 0 straights, 0 curves, 0 bridges, 0 tunnels.

 13                                      x                      ╭──▲
 12                                     ░░░       x          ╭──╯░░
 11                                     ░░░      ░░░   ╭─────╯░░░░░
 10                                     ░░░╭─────╮░░╭──╯░░░░░░░░░░░
  9                                     ╭┄┄╯░░░░░╰┄┄╯░░░░░░░░░x░░x░
  8                                  ╭──╯░░░░░░░░░░░░░░░░░░░░░░░░░░
  7                               ╭──╯░░░░░░░░░░░░░░░░░░░░░░░░░░░░░
  6                            ╭──╯░░░░░░░░░░░░░░░░░░░░░░░░░░░░░░░░
  5                         ╭══╯░░░░░░░░░░░░░░░░░░░░░░░░░░░░░░░░░░░
  4                      ╭──╯╎ ░░░░░░░░░░░░░░░░░░░░░░░░░░░░░░░░░░░░
  3                   ╭──╯░░ ╎ ░░░░░░░░░░░░░░░░░░░░░░░░░░░░░░░░░░░░
  2                ╭──╯░░░░░░░░░░░░░░░░░░░░░░░░░░░░░░░░░░░░░░░░░░░░
  1       ╭──╮  ╭══╯░░░░░░░░░░░░░░░░░░░░░░░░░░░░░░░░░░░░░░░░░░░░░░░
  0 ──────╯░░╰──╯╎ ░░░░░░░░░░░░░░░░░░░░░░░░░░░░░░░░░░░░░░░░░░░░░░░░
    ░░░░░░░░░░░░░░░░░░░░░░░░░░░░░░░░░░░░░░░░░░░░░░░░░░░░░░░░░░░░░░░
     S  A2 A3 A4 A5 A6 B6 C6 C5 C4 D4 E4 F4 G4 G5 F5 E5 E6 F6 F5 F4

The train sets off (@ is the engine, o a car).
  A2 curve     0  @...................
  A3 straight  1  o@..................
  A4 straight  0  oo@.................
  A5 bridge    1  ooo@................
  A6 curve     2  oooo@...............
  B6 straight  3  ooooo@..............
  C6 curve     4  oooooo@.............
  C5 bridge    5  ooooooo@............
  C4 curve     6  oooooooo@...........
  D4 straight  7  .oooooooo@..........
  E4 straight  8  ..oooooooo@.........
  F4 tunnel    9  ...oooooooo@........
  G4 curve    10  ....oooooooo@.......
  G5 curve    10  .....oooooooo@......
  F5 tunnel    9  ......oooooooo@.....
  E5 curve    10  .......oooooooo@....
  E6 curve    11  ........oooooooo@...
  F6 curve    11  .........oooooooo@..
  F5 straight 12  ..........oooooooo@.  passes 3 above car 4 of 8!
  F4 straight 13  ...........oooooooo@  passes 4 above its last car!

The owner's photograph, taken over F4:

          A     B     C     D     E     F     G

 1        1     3     5     7     8     9    10
     0     0
 2  S─────╮     2     6     7     8     9    11
          │1
 3        │     3     6     7     9    10    11
          │0           6     7     8     13/9  10
 4        │     3     ╭──────────────┄┄┄@┄┄───o
          ║1          │5           10   │12/9 │10
 5        ║     3     ║     7     o───┄┄o┄┄───o
          │2     3    ║4          │11   │11
 6        ╰───────────╯     8     o─────o    12

SOLVED, with a perfect line: the engine passes above its own last car.
Type next for the next valley.

>>> next
== Valley 8: Eagle's Stair ==
Three surveyors have called it impossible. The owner has printed the tickets.

Climb from the station S, at height 0, to the summit ▲ on G6, at height 32.
Each piece may rise or fall by 2 at most. Crossings need a clearance of 5.
The train is an engine and 6 cars, each one piece long. To pass above its
own tail, it needs a loop of at most 6 pieces.

          A     B     C     D     E     F     G     H

 1        1     0     2     7     9    11    17    19

 2        2     5     7     8    11    10    17    19
     0
 3  S──>  0     7     9    11    13    15    17    22

 4        8     9    11    14    18    20    19    25

 5       12    12    14    16    20    26    26    28

 6       13    13    15    18    22    27   ▲32    30

 7       14    15    19    21    24    25    23    28

In stock: 7 straights, 10 curves, 3 bridges, 2 tunnels.
At height 0, heading east into A3 (ground 0). Fits: s l r b+2 b+1 t-1 t-2

>>> l s r b+2 b+2 s s r b+2 l r s t+2 t+2 r r s r s r r s
          A     B     C     D     E     F     G     H
           1     3     5     7     9     11
 1        ╭──════════════───────────────╮    17    19
          │2                            ║13
 2        │     5     7     8    11     ║    17    19
     0    │0                            │15    17
 3  S─────╯     7     9    11    13     ╰─────╮    22
                                              │19
 4        8     9    11    14    18    20     │    25
                                         26   ┆26/21 28
 5       12    12    14    16    20     ╭───────────╮
                                        │27   ┆32/23│30
 6       13    13    15    18    22     │     ▲─────╯
                                        │25   │23
 7       14    15    19    21    24     ╰─────╯    28

In stock: 0 straights, 0 curves, 0 bridges, 0 tunnels.

 32                                            x                      ╭──▲
 31                                           ░░░                     │░░
 30                                           ░░░                  ╭──╯░░
 29                                           ░░░                  │░░░░░
 28                                           ░░░               ╭──╯░░░░░
 27                                           ░░░      ╭──╮     │░░░░░░░░
 26                                         x ░░░      │░░╰─────╯░░░░░░░░
 25                                        ░░░░░░   ╭──╯░░░░░░░░░░░░░░░░░
 24                                        ░░░░░░   │░░░░░░░░░░░░░░░░░░░░
 23                                        ░░░╭┄┄───╯░░░░░░░░░░░░░░░░░░x░
 22                                        ░░░│░░░░░░░░░░░░░░░░░░░░░░░░░░
 21                                        ╭┄┄╯░░░░░░░░░░░░░░░x░░░░░░░░░░
 20                                        │░░░░░░░░░░░░░░░░░░░░░░░░░░░░░
 19                                     ╭──╯░░░░░░░░░░░░░░░░░░░░░░░░░░░░░
 18                                     │░░░░░░░░░░░░░░░░░░░░░░░░░░░░░░░░
 17                                  ╭──╯░░░░░░░░░░░░░░░░░░░░░░░░░░░░░░░░
 16                                  │░░░░░░░░░░░░░░░░░░░░░░░░░░░░░░░░░░░
 15                               ╭──╯░░░░░░░░░░░░░░░░░░░░░░░░░░░░░░░░░░░
 14                               │░░░░░░░░░░░░░░░░░░░░░░░░░░░░░░░░░░░░░░
 13                            ╭══╯░░░░░░░░░░░░░░░░░░░░░░░░░░░░░░░░░░░░░░
 12                            │╎ ░░░░░░░░░░░░░░░░░░░░░░░░░░░░░░░░░░░░░░░
 11                         ╭──╯╎ ░░░░░░░░░░░░░░░░░░░░░░░░░░░░░░░░░░░░░░░
 10                         │░░ ╎ ░░░░░░░░░░░░░░░░░░░░░░░░░░░░░░░░░░░░░░░
  9                      ╭──╯░░░░░░░░░░░░░░░░░░░░░░░░░░░░░░░░░░░░░░░░░░░░
  8                      │░░░░░░░░░░░░░░░░░░░░░░░░░░░░░░░░░░░░░░░░░░░░░░░
  7                   ╭──╯░░░░░░░░░░░░░░░░░░░░░░░░░░░░░░░░░░░░░░░░░░░░░░░
  6                   │░░░░░░░░░░░░░░░░░░░░░░░░░░░░░░░░░░░░░░░░░░░░░░░░░░
  5                ╭══╯░░░░░░░░░░░░░░░░░░░░░░░░░░░░░░░░░░░░░░░░░░░░░░░░░░
  4                │╎ ░░░░░░░░░░░░░░░░░░░░░░░░░░░░░░░░░░░░░░░░░░░░░░░░░░░
  3             ╭══╯╎ ░░░░░░░░░░░░░░░░░░░░░░░░░░░░░░░░░░░░░░░░░░░░░░░░░░░
  2       ╭──╮  │╎  ╎ ░░░░░░░░░░░░░░░░░░░░░░░░░░░░░░░░░░░░░░░░░░░░░░░░░░░
  1       │░░╰──╯╎ ░░░░░░░░░░░░░░░░░░░░░░░░░░░░░░░░░░░░░░░░░░░░░░░░░░░░░░
  0 ──────╯░░░░░ ╎ ░░░░░░░░░░░░░░░░░░░░░░░░░░░░░░░░░░░░░░░░░░░░░░░░░░░░░░
    ░░░░░░░░░░░░░░░░░░░░░░░░░░░░░░░░░░░░░░░░░░░░░░░░░░░░░░░░░░░░░░░░░░░░░
     S  A3 A2 A1 B1 C1 D1 E1 F1 F2 F3 G3 G4 G5 G6 G7 F7 F6 F5 G5 H5 H6 G6

The train sets off (@ is the engine, o a car).
  A3 curve     0  @.....................
  A2 straight  2  o@....................
  A1 curve     1  oo@...................
  B1 bridge    3  ooo@..................
  C1 bridge    5  oooo@.................
  D1 straight  7  ooooo@................
  E1 straight  9  oooooo@...............
  F1 curve    11  .oooooo@..............
  F2 bridge   13  ..oooooo@.............
  F3 curve    15  ...oooooo@............
  G3 curve    17  ....oooooo@...........
  G4 straight 19  .....oooooo@..........
  G5 tunnel   21  ......oooooo@.........
  G6 tunnel   23  .......oooooo@........
  G7 curve    23  ........oooooo@.......
  F7 curve    25  .........oooooo@......
  F6 straight 27  ..........oooooo@.....
  F5 curve    26  ...........oooooo@....
  G5 straight 26  ............oooooo@...  passes 5 above its last car!
  H5 curve    28  .............oooooo@..
  H6 curve    30  ..............oooooo@.
  G6 straight 32  ...............oooooo@  crosses empty track: a loop of 8

The owner's photograph, taken over G5:

          A     B     C     D     E     F     G     H
           1     3     5     7     9     11
 1        ╭──════════════───────────────╮    17    19
          │2                            ║13
 2        │     5     7     8    11     ║    17    19
     0    │0                            │15    17
 3  S─────╯     7     9    11    13     ╰─────╮    22
                                              │19
 4        8     9    11    14    18    20     │    25
                                         26   ┆26/21 28
 5       12    12    14    16    20     o─────@─────╮
                                        │27   ┆32/23│30
 6       13    13    15    18    22     o     o─────╯
                                        │25   │23
 7       14    15    19    21    24     o─────o    28

SOLVED, with a perfect line: the engine passes above its own last car.
Every valley has its railway. Well done!

>>> next
There's no valley 9. The last is 8.

>>> valleys
  1. Pigtail Knoll (perfect)
  2. Mole's Meadow (perfect)
  3. Long Viaduct (perfect)
  4. Shepherd's Wall (solved)
  5. The Corkscrew (perfect)
  6. Ore Road (perfect)
  7. Widow's Knot (perfect)
> 8. Eagle's Stair (perfect)

