>>> load meadow.txt
Loaded 1 valley from meadow.txt.

== Valley 9: Water Meadow ==
It's flat until the very end.

Climb from the station S, at height 5, to the summit ▲ on A1, at height 12.
Each piece may rise or fall by 2 at most. Crossings need a clearance of 2.
The train is an engine and 4 cars, each one piece long. To pass above its
own tail, it needs a loop of at most 4 pieces.

          A     B     C     D     E

 1      ▲12    11     9     7     5

 2        5     5     5     5     5
     5
 3  S──>  5     5     5     5     5

 4        5     5     5     5     5

In stock: 14 straights, 8 curves, 2 bridges, 2 tunnels.
At height 5, heading east into A3 (ground 5). Fits: s l r b+2 b+1 t-1 t-2

>>> s s s s l s l s s s s
          A     B     C     D     E
           12    11    9     7     5
 1        ▲───────────────────────╮
                                  │5
 2        5     5     5     5     │
     5     5     5     5     5    │5
 3  S─────────────────────────────╯

 4        5     5     5     5     5

In stock: 5 straights, 6 curves, 2 bridges, 2 tunnels.

 12                                  ╭──▲
 11                               ╭──╯░░
 10                               │░░░░░
  9                            ╭──╯░░░░░
  8                            │░░░░░░░░
  7                         ╭──╯░░░░░░░░
  6                         │░░░░░░░░░░░
  5 ────────────────────────╯░░░░░░░░░░░
    ░░░░░░░░░░░░░░░░░░░░░░░░░░░░░░░░░░░░
     S  A3 B3 C3 D3 E3 E2 E1 D1 C1 B1 A1

The train sets off (@ is the engine, o a car).
  A3 straight  5  @..........
  B3 straight  5  o@.........
  C3 straight  5  oo@........
  D3 straight  5  ooo@.......
  E3 curve     5  oooo@......
  E2 straight  5  .oooo@.....
  E1 curve     5  ..oooo@....
  D1 straight  7  ...oooo@...
  C1 straight  9  ....oooo@..
  B1 straight 11  .....oooo@.
  A1 straight 12  ......oooo@

NOT YET: the train reaches the summit, but never passes above its own tail.
The line has to cross over itself after a loop of at most 4 pieces.

>>> clear
Took up 11 pieces.

          A     B     C     D     E

 1      ▲12    11     9     7     5

 2        5     5     5     5     5
     5
 3  S──>  5     5     5     5     5

 4        5     5     5     5     5

In stock: 14 straights, 8 curves, 2 bridges, 2 tunnels.
At height 5, heading east into A3 (ground 5). Fits: s l r b+2 b+1 t-1 t-2

>>> s s l l l t-2 l s s l s s l s s s s
          A     B     C     D     E
           12    11    9     7     5
 1        ▲───────────────────────╮
                 5     5          │5
 2        5     ╭─────╮     5     │
     5     5    │5/3  │5          │5
 3  S─────────────────╯     5     │
                │5     5     5    │5
 4        5     ╰─────────────────╯

In stock: 4 straights, 2 curves, 2 bridges, 1 tunnel.

 12                                                    ╭──▲
 11                                                 ╭──╯░░
 10                                                 │░░░░░
  9                                              ╭──╯░░░░░
  8                                              │░░░░░░░░
  7                                           ╭──╯░░░░░░░░
  6                                           │░░░░░░░░░░░
  5 ──────────────────╮x ╭────────────────────╯░░░░░░░░░░░
  4 ░░░░░░░░░░░░░░░░░░│░░│░░░░░░░░░░░░░░░░░░░░░░░░░░░░░░░░
  3 ░░░░░░░x░░░░░░░░░░╰┄┄╯░░░░░░░░░░░░░░░░░░░░░░░░░░░░░░░░
    ░░░░░░░░░░░░░░░░░░░░░░░░░░░░░░░░░░░░░░░░░░░░░░░░░░░░░░
     S  A3 B3 C3 C2 B2 B3 B4 C4 D4 E4 E3 E2 E1 D1 C1 B1 A1

The train sets off (@ is the engine, o a car).
  A3 straight  5  @................
  B3 straight  5  o@...............
  C3 curve     5  oo@..............
  C2 curve     5  ooo@.............
  B2 curve     5  oooo@............
  B3 tunnel    3  .oooo@...........  passes 2 below its last car
  B4 curve     5  ..oooo@..........
  C4 straight  5  ...oooo@.........
  D4 straight  5  ....oooo@........
  E4 curve     5  .....oooo@.......
  E3 straight  5  ......oooo@......
  E2 straight  5  .......oooo@.....
  E1 curve     5  ........oooo@....
  D1 straight  7  .........oooo@...
  C1 straight  9  ..........oooo@..
  B1 straight 11  ...........oooo@.
  A1 straight 12  ............oooo@

NOT YET: the train reaches the summit, but never passes above its own tail.
The line has to cross over itself after a loop of at most 4 pieces.

>>> clear
Took up 17 pieces.

          A     B     C     D     E

 1      ▲12    11     9     7     5

 2        5     5     5     5     5
     5
 3  S──>  5     5     5     5     5

 4        5     5     5     5     5

In stock: 14 straights, 8 curves, 2 bridges, 2 tunnels.
At height 5, heading east into A3 (ground 5). Fits: s l r b+2 b+1 t-1 t-2

>>> s s s l l s l b+2 l s s l s s l s s s s
          A     B     C     D     E
           12    11    9     7     5
 1        ▲───────────────────────╮
                 5     5     5    │5
 2        5     ╭───────────╮     │
     5     5    ║7/5   5    │5    │5
 3  S───────────║───────────╯     │
                ║5     5     5    │5
 4        5     ╰─────────────────╯

In stock: 2 straights, 2 curves, 1 bridge, 2 tunnels.

 12                                                          ╭──▲
 11                                                       ╭──╯░░
 10                                                       │░░░░░
  9                                                    ╭──╯░░░░░
  8                                                    │░░░░░░░░
  7        x                ╭══╮                    ╭──╯░░░░░░░░
  6                         │╎ │                    │░░░░░░░░░░░
  5 ────────────────────────╯x ╰────────────────────╯░░░░░░░░░░░
    ░░░░░░░░░░░░░░░░░░░░░░░░░░░░░░░░░░░░░░░░░░░░░░░░░░░░░░░░░░░░
     S  A3 B3 C3 D3 D2 C2 B2 B3 B4 C4 D4 E4 E3 E2 E1 D1 C1 B1 A1

The train sets off (@ is the engine, o a car).
  A3 straight  5  @..................
  B3 straight  5  o@.................
  C3 straight  5  oo@................
  D3 curve     5  ooo@...............
  D2 curve     5  oooo@..............
  C2 straight  5  .oooo@.............
  B2 curve     5  ..oooo@............
  B3 bridge    7  ...oooo@...........  crosses empty track: a loop of 6
  B4 curve     5  ....oooo@..........
  C4 straight  5  .....oooo@.........
  D4 straight  5  ......oooo@........
  E4 curve     5  .......oooo@.......
  E3 straight  5  ........oooo@......
  E2 straight  5  .........oooo@.....
  E1 curve     5  ..........oooo@....
  D1 straight  7  ...........oooo@...
  C1 straight  9  ............oooo@..
  B1 straight 11  .............oooo@.
  A1 straight 12  ..............oooo@

NOT YET: the train reaches the summit, but never passes above its own tail.
The line has to cross over itself after a loop of at most 4 pieces.

>>> valleys
  1. Pigtail Knoll
  2. Mole's Meadow
  3. Long Viaduct
  4. Shepherd's Wall
  5. The Corkscrew
  6. Ore Road
  7. Widow's Knot
  8. Eagle's Stair
> 9. Water Meadow

