>>> t-1
Can't lay t-1: there are no tunnels in stock.

>>> load meadow.txt
Loaded 1 valley from meadow.txt.

== Valley 9: Water Meadow ==
It's flat until the very end.

Climb from the station S, at height 5, to the summit ▲ on A1, at height 12.
Each piece may rise or fall by 2 at most. Crossings need a clearance of 2.
The train is an engine and 4 cars, each one piece long. To pass above its
own tail, it needs a loop of at most 4 pieces.

          A     B     C     D     E

 1      ▲12    11     9     7     5

 2        5     5     5     5     5
     5
 3  S──>  5     5     5     5     5

 4        5     5     5     5     5

In stock: 14 straights, 8 curves, 2 bridges, 2 tunnels.
At height 5, heading east into A3 (ground 5). Fits: s l r b+2 b+1 t-1 t-2

>>> b+3
Can't lay b+3: it would rise by 3, and the limit is 2.

>>> t-3
Can't lay t-3: it would fall by 3, and the limit is 2.

>>> b
Can't lay b: a bridge at 5 isn't above the ground, at 5.

>>> t+
Can't lay t+1: a tunnel at 6 isn't below the ground, at 5.

>>> s b+10
I can't read the slope in "b+10". Use one digit, as in b+1 or t-2.

>>> s l+1
"l+1" can't have a slope: it follows the ground.

>>> r s s s
          A     B     C     D     E

 1      ▲12    11     9     7     5

 2        5     5     5     5     5
     5     5
 3  S─────╮     5     5     5     5
          │5
 4        │     5     5     5     5
          v

In stock: 13 straights, 7 curves, 2 bridges, 2 tunnels.
At height 5, heading south out of the valley. Nothing fits: try undo.

Laid 2 of 4 pieces. Can't lay s: it would be outside the valley.

>>> clear
Took up 2 pieces.

          A     B     C     D     E

 1      ▲12    11     9     7     5

 2        5     5     5     5     5
     5
 3  S──>  5     5     5     5     5

 4        5     5     5     5     5

In stock: 14 straights, 8 curves, 2 bridges, 2 tunnels.
At height 5, heading east into A3 (ground 5). Fits: s l r b+2 b+1 t-1 t-2

>>> s s l l l
          A     B     C     D     E

 1      ▲12    11     9     7     5
                 5     5
 2        5     ╭─────╮     5     5
     5     5    v5    │5
 3  S─────────────────╯     5     5

 4        5     5     5     5     5

In stock: 12 straights, 5 curves, 2 bridges, 2 tunnels.
At height 5, heading south into B3 (ground 5). Fits: b+2 t-2

>>> l
Can't lay l: tracks can only cross at a right angle, and not on a curve.

>>> b+1
Can't lay b+1: the crossing would clear by 1, and it needs 2.

>>> b+2 l s s l s s l s s s s s
          A     B     C     D     E
           12    11    9     7     5
 1        ▲───────────────────────╮
                 5     5          │5
 2        5     ╭─────╮     5     │
     5     5    ║7/5  │5          │5
 3  S───────────║─────╯     5     │
                ║5     5     5    │5
 4        5     ╰─────────────────╯

In stock: 4 straights, 2 curves, 1 bridge, 2 tunnels.

 12                                                    ╭──▲
 11                                                 ╭──╯░░
 10                                                 │░░░░░
  9                                              ╭──╯░░░░░
  8                                              │░░░░░░░░
  7        x          ╭══╮                    ╭──╯░░░░░░░░
  6                   │╎ │                    │░░░░░░░░░░░
  5 ──────────────────╯x ╰────────────────────╯░░░░░░░░░░░
    ░░░░░░░░░░░░░░░░░░░░░░░░░░░░░░░░░░░░░░░░░░░░░░░░░░░░░░
     S  A3 B3 C3 C2 B2 B3 B4 C4 D4 E4 E3 E2 E1 D1 C1 B1 A1

The train sets off (@ is the engine, o a car).
  A3 straight  5  @................
  B3 straight  5  o@...............
  C3 curve     5  oo@..............
  C2 curve     5  ooo@.............
  B2 curve     5  oooo@............
  B3 bridge    7  .oooo@...........  passes 2 above its last car!
  B4 curve     5  ..oooo@..........
  C4 straight  5  ...oooo@.........
  D4 straight  5  ....oooo@........
  E4 curve     5  .....oooo@.......
  E3 straight  5  ......oooo@......
  E2 straight  5  .......oooo@.....
  E1 curve     5  ........oooo@....
  D1 straight  7  .........oooo@...
  C1 straight  9  ..........oooo@..
  B1 straight 11  ...........oooo@.
  A1 straight 12  ............oooo@

The owner's photograph, taken over B3:

          A     B     C     D     E
           12    11    9     7     5
 1        ▲───────────────────────╮
                 5     5          │5
 2        5     o─────o     5     │
     5     5    ║7/5  │5          │5
 3  S───────────@─────o     5     │
                ║5     5     5    │5
 4        5     ╰─────────────────╯

SOLVED, with a perfect line: the engine passes above its own last car.
Type valleys to see which are left.

Laid 12 of 13 pieces. Can't lay s: the line already ends at the summit.

