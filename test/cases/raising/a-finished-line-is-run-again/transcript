>>> valley 4
== Valley 4: Shepherd's Wall ==
The valley ends in a wall. Gain your height before you meet it.

Climb from the station S, at height 0, to the summit ▲ on E4, at height 16.
Each piece may rise or fall by 2 at most. Crossings need a clearance of 4.
The train is an engine and 6 cars, each one piece long. To pass above its
own tail, it needs a loop of at most 6 pieces.

          A     B     C     D     E     F

 1        9     9     9    10    13    15

 2        5     6     8    10    12    15

 3        4     3     7    11    14    17

 4        0     1     7    12   ▲16    17
     0
 5  S──>  0     2     8    11    14    16

 6        6     8    10    13    12    15

In stock: 5 straights, 6 curves, 2 bridges, 1 tunnel.
At height 0, heading east into A5 (ground 0). Fits: s l r b+2 b+1 t-1 t-2

>>> s l s l l b+1 b+1 l s s t+1 l s r
          A     B     C     D     E     F

 1        9     9     9    10    13    15

 2        5     6     8    10    12    15
           4     3
 3        ╭─────╮     7    11    14    17
          ║5    │1                 16
 4        ║     │     7    12     ▲    17
     0    ║6/0  │2                │14
 5  S─────║─────╯     8    11     │    16
          │6     8     10    11   │12
 6        ╰──────────────┄┄┄┄┄┄───╯    15

In stock: 0 straights, 0 curves, 0 bridges, 0 tunnels.

 16                                           ╭──▲
 15                                           │░░
 14                                        ╭──╯░░
 13                                        │░░░░░
 12                                  ░░░╭──╯░░░░░
 11                                  ╭┄┄╯░░░░░░░░
 10                               ╭──╯░░░░░░░░░░░
  9                               │░░░░░░░░░░░░░░
  8                            ╭──╯░░░░░░░░░░░░░░
  7                            │░░░░░░░░░░░░░░░░░
  6     x                ╭══───╯░░░░░░░░░░░░░░░░░
  5                   ╭══╯╎ ░░░░░░░░░░░░░░░░░░░░░
  4                ╭──╯╎  ╎ ░░░░░░░░░░░░░░░░░░░░░
  3             ╭──╯░░ ╎  ╎ ░░░░░░░░░░░░░░░░░░░░░
  2       ╭──╮  │░░░░░ ╎  ╎ ░░░░░░░░░░░░░░░░░░░░░
  1       │░░╰──╯░░░░░ ╎  ╎ ░░░░░░░░░░░░░░░░░░░░░
  0 ──────╯░░░░░░░░░░░ ╎  x ░░░░░░░░░░░░░░░░░░░░░
    ░░░░░░░░░░░░░░░░░░░░░░░░░░░░░░░░░░░░░░░░░░░░░
     S  A5 B5 B4 B3 A3 A4 A5 A6 B6 C6 D6 E6 E5 E4

The train sets off (@ is the engine, o a car).
  A5 straight  0  @.............
  B5 curve     2  o@............
  B4 straight  1  oo@...........
  B3 curve     3  ooo@..........
  A3 curve     4  oooo@.........
  A4 bridge    5  ooooo@........
  A5 bridge    6  oooooo@.......  passes 6 above its last car!
  A6 curve     6  .oooooo@......
  B6 straight  8  ..oooooo@.....
  C6 straight 10  ...oooooo@....
  D6 tunnel   11  ....oooooo@...
  E6 curve    12  .....oooooo@..
  E5 straight 14  ......oooooo@.
  E4 curve    16  .......oooooo@

The owner's photograph, taken over A5:

          A     B     C     D     E     F

 1        9     9     9    10    13    15

 2        5     6     8    10    12    15
           4     3
 3        o─────o     7    11    14    17
          ║5    │1                 16
 4        o     o     7    12     ▲    17
     0    ║6/0  │2                │14
 5  S─────@─────o     8    11     │    16
          │6     8     10    11   │12
 6        ╰──────────────┄┄┄┄┄┄───╯    15

SOLVED, with a perfect line: the engine passes above its own last car.
Type next for the next valley.

>>> raise A4
Raised the bridge on A4 to 6.

          A     B     C     D     E     F

 1        9     9     9    10    13    15

 2        5     6     8    10    12    15
           4     3
 3        ╭─────╮     7    11    14    17
          ║6    │1                 16
 4        ║     │     7    12     ▲    17
     0    ║6/0  │2                │14
 5  S─────║─────╯     8    11     │    16
          │6     8     10    11   │12
 6        ╰──────────────┄┄┄┄┄┄───╯    15

In stock: 0 straights, 0 curves, 0 bridges, 0 tunnels.

 16                                           ╭──▲
 15                                           │░░
 14                                        ╭──╯░░
 13                                        │░░░░░
 12                                  ░░░╭──╯░░░░░
 11                                  ╭┄┄╯░░░░░░░░
 10                               ╭──╯░░░░░░░░░░░
  9                               │░░░░░░░░░░░░░░
  8                            ╭──╯░░░░░░░░░░░░░░
  7                            │░░░░░░░░░░░░░░░░░
  6     x             ╭═════───╯░░░░░░░░░░░░░░░░░
  5                   │╎  ╎ ░░░░░░░░░░░░░░░░░░░░░
  4                ╭──╯╎  ╎ ░░░░░░░░░░░░░░░░░░░░░
  3             ╭──╯░░ ╎  ╎ ░░░░░░░░░░░░░░░░░░░░░
  2       ╭──╮  │░░░░░ ╎  ╎ ░░░░░░░░░░░░░░░░░░░░░
  1       │░░╰──╯░░░░░ ╎  ╎ ░░░░░░░░░░░░░░░░░░░░░
  0 ──────╯░░░░░░░░░░░ ╎  x ░░░░░░░░░░░░░░░░░░░░░
    ░░░░░░░░░░░░░░░░░░░░░░░░░░░░░░░░░░░░░░░░░░░░░
     S  A5 B5 B4 B3 A3 A4 A5 A6 B6 C6 D6 E6 E5 E4

The train sets off (@ is the engine, o a car).
  A5 straight  0  @.............
  B5 curve     2  o@............
  B4 straight  1  oo@...........
  B3 curve     3  ooo@..........
  A3 curve     4  oooo@.........
  A4 bridge    6  ooooo@........
  A5 bridge    6  oooooo@.......  passes 6 above its last car!
  A6 curve     6  .oooooo@......
  B6 straight  8  ..oooooo@.....
  C6 straight 10  ...oooooo@....
  D6 tunnel   11  ....oooooo@...
  E6 curve    12  .....oooooo@..
  E5 straight 14  ......oooooo@.
  E4 curve    16  .......oooooo@

The owner's photograph, taken over A5:

          A     B     C     D     E     F

 1        9     9     9    10    13    15

 2        5     6     8    10    12    15
           4     3
 3        o─────o     7    11    14    17
          ║6    │1                 16
 4        o     o     7    12     ▲    17
     0    ║6/0  │2                │14
 5  S─────@─────o     8    11     │    16
          │6     8     10    11   │12
 6        ╰──────────────┄┄┄┄┄┄───╯    15

SOLVED, with a perfect line: the engine passes above its own last car.
Type next for the next valley.

>>> lower A4
Lowered the bridge on A4 to 5.

          A     B     C     D     E     F

 1        9     9     9    10    13    15

 2        5     6     8    10    12    15
           4     3
 3        ╭─────╮     7    11    14    17
          ║5    │1                 16
 4        ║     │     7    12     ▲    17
     0    ║6/0  │2                │14
 5  S─────║─────╯     8    11     │    16
          │6     8     10    11   │12
 6        ╰──────────────┄┄┄┄┄┄───╯    15

In stock: 0 straights, 0 curves, 0 bridges, 0 tunnels.

 16                                           ╭──▲
 15                                           │░░
 14                                        ╭──╯░░
 13                                        │░░░░░
 12                                  ░░░╭──╯░░░░░
 11                                  ╭┄┄╯░░░░░░░░
 10                               ╭──╯░░░░░░░░░░░
  9                               │░░░░░░░░░░░░░░
  8                            ╭──╯░░░░░░░░░░░░░░
  7                            │░░░░░░░░░░░░░░░░░
  6     x                ╭══───╯░░░░░░░░░░░░░░░░░
  5                   ╭══╯╎ ░░░░░░░░░░░░░░░░░░░░░
  4                ╭──╯╎  ╎ ░░░░░░░░░░░░░░░░░░░░░
  3             ╭──╯░░ ╎  ╎ ░░░░░░░░░░░░░░░░░░░░░
  2       ╭──╮  │░░░░░ ╎  ╎ ░░░░░░░░░░░░░░░░░░░░░
  1       │░░╰──╯░░░░░ ╎  ╎ ░░░░░░░░░░░░░░░░░░░░░
  0 ──────╯░░░░░░░░░░░ ╎  x ░░░░░░░░░░░░░░░░░░░░░
    ░░░░░░░░░░░░░░░░░░░░░░░░░░░░░░░░░░░░░░░░░░░░░
     S  A5 B5 B4 B3 A3 A4 A5 A6 B6 C6 D6 E6 E5 E4

The train sets off (@ is the engine, o a car).
  A5 straight  0  @.............
  B5 curve     2  o@............
  B4 straight  1  oo@...........
  B3 curve     3  ooo@..........
  A3 curve     4  oooo@.........
  A4 bridge    5  ooooo@........
  A5 bridge    6  oooooo@.......  passes 6 above its last car!
  A6 curve     6  .oooooo@......
  B6 straight  8  ..oooooo@.....
  C6 straight 10  ...oooooo@....
  D6 tunnel   11  ....oooooo@...
  E6 curve    12  .....oooooo@..
  E5 straight 14  ......oooooo@.
  E4 curve    16  .......oooooo@

The owner's photograph, taken over A5:

          A     B     C     D     E     F

 1        9     9     9    10    13    15

 2        5     6     8    10    12    15
           4     3
 3        o─────o     7    11    14    17
          ║5    │1                 16
 4        o     o     7    12     ▲    17
     0    ║6/0  │2                │14
 5  S─────@─────o     8    11     │    16
          │6     8     10    11   │12
 6        ╰──────────────┄┄┄┄┄┄───╯    15

SOLVED, with a perfect line: the engine passes above its own last car.
Type next for the next valley.

>>> valleys
  1. Pigtail Knoll
  2. Mole's Meadow
  3. Long Viaduct
> 4. Shepherd's Wall (perfect)
  5. The Corkscrew
  6. Ore Road
  7. Widow's Knot
  8. Eagle's Stair

