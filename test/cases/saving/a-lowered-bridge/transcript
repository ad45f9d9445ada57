>>> valley 5
== Valley 5: The Corkscrew ==
A short train and a tall chimney: find the one slope that suits them both.

Climb from the station S, at height 0, to the summit ▲ on F2, at height 22.
Each piece may rise or fall by 2 at most. Crossings need a clearance of 6.
The train is an engine and 4 cars, each one piece long. To pass above its
own tail, it needs a loop of at most 4 pieces.

          A     B     C     D     E     F     G

 1        9    11    14    16    19    22    21

 2        7    10    14    15    19   ▲22    18
     0
 3  S──>  0     8    12    16    18    20    18

 4        0     6    10    12    15    19    20

 5        0     5     8    11    14    17    19

 6        4     6     8    12    16    18    20

In stock: 7 straights, 8 curves, 2 bridges, 2 tunnels.
At height 0, heading east into A3 (ground 0). Fits: s l r b+2 b+1 t-1 t-2

>>> r s b+2 l s l b+2 s s r s t-1 t+2 r
          A     B     C     D     E     F     G

 1        9    11    14    16    19    22    21
                       14    15    14  ▲ 16    18
 2        7    10     ╭─────────┄┄┄┄┄┄┄┄┄┄┄───╮
     0     0          │12                     v
 3  S─────╮     8     │    16    18    20    18
          │0          │10
 4        │     6     │    12    15    19    20
          ║2          │10
 5        ║     5     ║    11    14    17    19
          │4     6    ║8
 6        ╰───────────╯    12    16    18    20

In stock: 2 straights, 3 curves, 0 bridges, 0 tunnels.
At height 18, heading south into G3 (ground 18). Fits: s l r

>>> lower C5
Lowered the bridge on C5 to 9.

          A     B     C     D     E     F     G

 1        9    11    14    16    19    22    21
                       14    15    14  ▲ 16    18
 2        7    10     ╭─────────┄┄┄┄┄┄┄┄┄┄┄───╮
     0     0          │12                     v
 3  S─────╮     8     │    16    18    20    18
          │0          │10
 4        │     6     │    12    15    19    20
          ║2          │9
 5        ║     5     ║    11    14    17    19
          │4     6    ║8
 6        ╰───────────╯    12    16    18    20

In stock: 2 straights, 3 curves, 0 bridges, 0 tunnels.
At height 18, heading south into G3 (ground 18). Fits: s l r

>>> save game.txt
Saved 8 valleys to game.txt.

=== a new game ===
>>> load game.txt
Loaded 8 valleys from game.txt.

== Valley 1: Pigtail Knoll ==
Wind once around the knoll, and bridge your own track.

Climb from the station S, at height 0, to the summit ▲ on D4, at height 8.
Each piece may rise or fall by 1 at most. Crossings need a clearance of 3.
The train is an engine and 4 cars, each one piece long. To pass above its
own tail, it needs a loop of at most 4 pieces.

          A     B     C     D     E

 1        7     6     6     7     9

 2        4     4     3     5     7
     0
 3  S──>  0     1     2     3     6

 4        3     6     7    ▲8     7

 5        6     7     7     7     6

In stock: 4 straights, 4 curves, 1 bridge, 0 tunnels.
At height 0, heading east into A3 (ground 0). Fits: s l r b+1

>>> valley 5
== Valley 5: The Corkscrew ==
A short train and a tall chimney: find the one slope that suits them both.

Climb from the station S, at height 0, to the summit ▲ on F2, at height 22.
Each piece may rise or fall by 2 at most. Crossings need a clearance of 6.
The train is an engine and 4 cars, each one piece long. To pass above its
own tail, it needs a loop of at most 4 pieces.

          A     B     C     D     E     F     G

 1        9    11    14    16    19    22    21
                       14    15    14  ▲ 16    18
 2        7    10     ╭─────────┄┄┄┄┄┄┄┄┄┄┄───╮
     0     0          │12                     v
 3  S─────╮     8     │    16    18    20    18
          │0          │10
 4        │     6     │    12    15    19    20
          ║2          │9
 5        ║     5     ║    11    14    17    19
          │4     6    ║8
 6        ╰───────────╯    12    16    18    20

In stock: 2 straights, 3 curves, 0 bridges, 0 tunnels.
At height 18, heading south into G3 (ground 18). Fits: s l r

>>> raise C5
Raised the bridge on C5 to 10.

          A     B     C     D     E     F     G

 1        9    11    14    16    19    22    21
                       14    15    14  ▲ 16    18
 2        7    10     ╭─────────┄┄┄┄┄┄┄┄┄┄┄───╮
     0     0          │12                     v
 3  S─────╮     8     │    16    18    20    18
          │0          │10
 4        │     6     │    12    15    19    20
          ║2          │10
 5        ║     5     ║    11    14    17    19
          │4     6    ║8
 6        ╰───────────╯    12    16    18    20

In stock: 2 straights, 3 curves, 0 bridges, 0 tunnels.
At height 18, heading south into G3 (ground 18). Fits: s l r

>>> r r s
          A     B     C     D     E     F     G

 1        9    11    14    16    19    22    21
                       14    15    14    22/16 18
 2        7    10     ╭─────────┄┄┄┄┄┄┄┄▲┄┄───╮
     0     0          │12               │20   │18
 3  S─────╮     8     │    16    18     ╰─────╯
          │0          │10
 4        │     6     │    12    15    19    20
          ║2          │10
 5        ║     5     ║    11    14    17    19
          │4     6    ║8
 6        ╰───────────╯    12    16    18    20

In stock: 1 straight, 1 curve, 0 bridges, 0 tunnels.

 22                                         x          ╭──▲
 21                                        ░░░         │░░
 20                                        ░░░      ╭──╯░░
 19                                        ░░░      │░░░░░
 18                                     ░░░░░░╭─────╯░░░░░
 17                                     ░░░░░░│░░░░░░░░░░░
 16                                     ░░░╭┄┄╯░░░░░░░░░x░
 15                                  ╭──╮░░│░░░░░░░░░░░░░░
 14                               ╭──╯░░╰┄┄╯░░░░░░░░░░░░░░
 13                               │░░░░░░░░░░░░░░░░░░░░░░░
 12                            ╭──╯░░░░░░░░░░░░░░░░░░░░░░░
 11                            │░░░░░░░░░░░░░░░░░░░░░░░░░░
 10                      ╭══───╯░░░░░░░░░░░░░░░░░░░░░░░░░░
  9                      │╎ ░░░░░░░░░░░░░░░░░░░░░░░░░░░░░░
  8                   ╭──╯╎ ░░░░░░░░░░░░░░░░░░░░░░░░░░░░░░
  7                   │░░░░░░░░░░░░░░░░░░░░░░░░░░░░░░░░░░░
  6                ╭──╯░░░░░░░░░░░░░░░░░░░░░░░░░░░░░░░░░░░
  5                │░░░░░░░░░░░░░░░░░░░░░░░░░░░░░░░░░░░░░░
  4             ╭──╯░░░░░░░░░░░░░░░░░░░░░░░░░░░░░░░░░░░░░░
  3             │░░░░░░░░░░░░░░░░░░░░░░░░░░░░░░░░░░░░░░░░░
  2          ╭══╯░░░░░░░░░░░░░░░░░░░░░░░░░░░░░░░░░░░░░░░░░
  1          │╎ ░░░░░░░░░░░░░░░░░░░░░░░░░░░░░░░░░░░░░░░░░░
  0 ─────────╯╎ ░░░░░░░░░░░░░░░░░░░░░░░░░░░░░░░░░░░░░░░░░░
    ░░░░░░░░░░░░░░░░░░░░░░░░░░░░░░░░░░░░░░░░░░░░░░░░░░░░░░
     S  A3 A4 A5 A6 B6 C6 C5 C4 C3 C2 D2 E2 F2 G2 G3 F3 F2

The train sets off (@ is the engine, o a car).
  A3 curve     0  @................
  A4 straight  0  o@...............
  A5 bridge    2  oo@..............
  A6 curve     4  ooo@.............
  B6 straight  6  oooo@............
  C6 curve     8  .oooo@...........
  C5 bridge   10  ..oooo@..........
  C4 straight 10  ...oooo@.........
  C3 straight 12  ....oooo@........
  C2 curve    14  .....oooo@.......
  D2 straight 15  ......oooo@......
  E2 tunnel   14  .......oooo@.....
  F2 tunnel   16  ........oooo@....
  G2 curve    18  .........oooo@...
  G3 curve    18  ..........oooo@..
  F3 curve    20  ...........oooo@.
  F2 straight 22  ............oooo@  passes 6 above its last car!

The owner's photograph, taken over F2:

          A     B     C     D     E     F     G

 1        9    11    14    16    19    22    21
                       14    15    14    22/16 18
 2        7    10     ╭─────────┄┄┄┄┄┄┄┄@┄┄───o
     0     0          │12               │20   │18
 3  S─────╮     8     │    16    18     o─────o
          │0          │10
 4        │     6     │    12    15    19    20
          ║2          │10
 5        ║     5     ║    11    14    17    19
          │4     6    ║8
 6        ╰───────────╯    12    16    18    20

SOLVED, with a perfect line: the engine passes above its own last car.
Type next for the next valley.

