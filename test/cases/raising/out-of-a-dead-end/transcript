>>> s s l l l b
          A     B     C     D     E

 1        7     6     6     7     9
                 4     3
 2        4     ╭─────╮     5     7
     0     0    ║4/1  │2
 3  S───────────║─────╯     3     6
                v
 4        3     6     7    ▲8     7

 5        6     7     7     7     6

In stock: 2 straights, 1 curve, 0 bridges, 0 tunnels.
At height 4, heading south into B4 (ground 6). Nothing fits: try undo.

>>> hint
The surveyor sees no way to win from here. Try: undo 1

>>>  RAISE  b3 
Raised the bridge on B3 to 5.

          A     B     C     D     E

 1        7     6     6     7     9
                 4     3
 2        4     ╭─────╮     5     7
     0     0    ║5/1  │2
 3  S───────────║─────╯     3     6
                v
 4        3     6     7    ▲8     7

 5        6     7     7     7     6

In stock: 2 straights, 1 curve, 0 bridges, 0 tunnels.
At height 5, heading south into B4 (ground 6). Fits: s l r

>>> hint
The surveyor would lay: l

>>> l s s
          A     B     C     D     E

 1        7     6     6     7     9
                 4     3
 2        4     ╭─────╮     5     7
     0     0    ║5/1  │2
 3  S───────────║─────╯     3     6
                │6     7     8
 4        3     ╰───────────▲     7

 5        6     7     7     7     6

In stock: 0 straights, 0 curves, 0 bridges, 0 tunnels.

  8                            ╭──▲
  7                         ╭──╯░░
  6                      ╭──╯░░░░░
  5        x          ╭══╯░░░░░░░░
  4                ╭──╯╎ ░░░░░░░░░
  3             ╭──╯░░ ╎ ░░░░░░░░░
  2          ╭──╯░░░░░ ╎ ░░░░░░░░░
  1       ╭──╯░░░░░░░░ x ░░░░░░░░░
  0 ──────╯░░░░░░░░░░░░░░░░░░░░░░░
    ░░░░░░░░░░░░░░░░░░░░░░░░░░░░░░
     S  A3 B3 C3 C2 B2 B3 B4 C4 D4

The train sets off (@ is the engine, o a car).
  A3 straight  0  @........
  B3 straight  1  o@.......
  C3 curve     2  oo@......
  C2 curve     3  ooo@.....
  B2 curve     4  oooo@....
  B3 bridge    5  .oooo@...  passes 4 above its last car!
  B4 curve     6  ..oooo@..
  C4 straight  7  ...oooo@.
  D4 straight  8  ....oooo@

The owner's photograph, taken over B3:

          A     B     C     D     E

 1        7     6     6     7     9
                 4     3
 2        4     o─────o     5     7
     0     0    ║5/1  │2
 3  S───────────@─────o     3     6
                │6     7     8
 4        3     ╰───────────▲     7

 5        6     7     7     7     6

SOLVED, with a perfect line: the engine passes above its own last car.
Type next for the next valley.

