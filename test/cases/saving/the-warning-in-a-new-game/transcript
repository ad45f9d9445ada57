>>> s s l l l b+1 l s s
          A     B     C     D     E

 1        7     6     6     7     9
                 4     3
 2        4     ╭─────╮     5     7
     0     0    ║5/1  │2
 3  S───────────║─────╯     3     6
                │6     7     8
 4        3     ╰───────────▲     7

 5        6     7     7     7     6

In stock: 0 straights, 0 curves, 0 bridges, 0 tunnels.

  8                            ╭──▲
  7                         ╭──╯░░
  6                      ╭──╯░░░░░
  5        x          ╭══╯░░░░░░░░
  4                ╭──╯╎ ░░░░░░░░░
  3             ╭──╯░░ ╎ ░░░░░░░░░
  2          ╭──╯░░░░░ ╎ ░░░░░░░░░
  1       ╭──╯░░░░░░░░ x ░░░░░░░░░
  0 ──────╯░░░░░░░░░░░░░░░░░░░░░░░
    ░░░░░░░░░░░░░░░░░░░░░░░░░░░░░░
     S  A3 B3 C3 C2 B2 B3 B4 C4 D4

The train sets off (@ is the engine, o a car).
  A3 straight  0  @........
  B3 straight  1  o@.......
  C3 curve     2  oo@......
  C2 curve     3  ooo@.....
  B2 curve     4  oooo@....
  B3 bridge    5  .oooo@...  passes 4 above its last car!
  B4 curve     6  ..oooo@..
  C4 straight  7  ...oooo@.
  D4 straight  8  ....oooo@

The owner's photograph, taken over B3:

          A     B     C     D     E

 1        7     6     6     7     9
                 4     3
 2        4     o─────o     5     7
     0     0    ║5/1  │2
 3  S───────────@─────o     3     6
                │6     7     8
 4        3     ╰───────────▲     7

 5        6     7     7     7     6

SOLVED, with a perfect line: the engine passes above its own last car.
Type next for the next valley.

>>> save w
Saved 8 valleys to w.

>>> next
== Valley 2: Mole's Meadow ==
There's no timber for bridges here. Dig first, and pass over the tunnel later.

Climb from the station S, at height 0, to the summit ▲ on E2, at height 6.
Each piece may rise or fall by 1 at most. Crossings need a clearance of 3.
The train is an engine and 6 cars, each one piece long. To pass above its
own tail, it needs a loop of at most 6 pieces.

          A     B     C     D     E     F

 1        1     2     3     3     3     5
     0
 2  S──>  0     1     2     4    ▲6     5

 3        0     1     2     4     5     5

 4        1     1     1     3     4     5

 5        2     1     2     3     5     6

In stock: 5 straights, 6 curves, 0 bridges, 2 tunnels.
At height 0, heading east into A2 (ground 0). Fits: s l r t-1

>>> s t
          A     B     C     D     E     F

 1        1     2     3     3     3     5
     0     0     0
 2  S────────┄┄┄┄┄┄>  2     4    ▲6     5

 3        0     1     2     4     5     5

 4        1     1     1     3     4     5

 5        2     1     2     3     5     6

In stock: 4 straights, 6 curves, 0 bridges, 1 tunnel.
At height 0, heading east into C2 (ground 2). Fits: t+1 t t-1

>>> save w
Saved 8 valleys to w.

=== a new game ===
>>> s
          A     B     C     D     E

 1        7     6     6     7     9

 2        4     4     3     5     7
     0     0
 3  S────────>  1     2     3     6

 4        3     6     7    ▲8     7

 5        6     7     7     7     6

In stock: 3 straights, 4 curves, 1 bridge, 0 tunnels.
At height 0, heading east into B3 (ground 1). Fits: s l r

>>> save w
Can't save w: it already exists. Save again to replace it.

>>> load w
Loaded 8 valleys from w.

== Valley 2: Mole's Meadow ==
There's no timber for bridges here. Dig first, and pass over the tunnel later.

Climb from the station S, at height 0, to the summit ▲ on E2, at height 6.
Each piece may rise or fall by 1 at most. Crossings need a clearance of 3.
The train is an engine and 6 cars, each one piece long. To pass above its
own tail, it needs a loop of at most 6 pieces.

          A     B     C     D     E     F

 1        1     2     3     3     3     5
     0     0     0
 2  S────────┄┄┄┄┄┄>  2     4    ▲6     5

 3        0     1     2     4     5     5

 4        1     1     1     3     4     5

 5        2     1     2     3     5     6

In stock: 4 straights, 6 curves, 0 bridges, 1 tunnel.
At height 0, heading east into C2 (ground 2). Fits: t+1 t t-1

>>> valleys
  1. Pigtail Knoll (perfect)
> 2. Mole's Meadow
  3. Long Viaduct
  4. Shepherd's Wall
  5. The Corkscrew
  6. Ore Road
  7. Widow's Knot
  8. Eagle's Stair

=== a new game ===
>>> load w
Loaded 8 valleys from w.

== Valley 2: Mole's Meadow ==
There's no timber for bridges here. Dig first, and pass over the tunnel later.

Climb from the station S, at height 0, to the summit ▲ on E2, at height 6.
Each piece may rise or fall by 1 at most. Crossings need a clearance of 3.
The train is an engine and 6 cars, each one piece long. To pass above its
own tail, it needs a loop of at most 6 pieces.

          A     B     C     D     E     F

 1        1     2     3     3     3     5
     0     0     0
 2  S────────┄┄┄┄┄┄>  2     4    ▲6     5

 3        0     1     2     4     5     5

 4        1     1     1     3     4     5

 5        2     1     2     3     5     6

In stock: 4 straights, 6 curves, 0 bridges, 1 tunnel.
At height 0, heading east into C2 (ground 2). Fits: t+1 t t-1

>>> undo
Took up 1 piece.

          A     B     C     D     E     F

 1        1     2     3     3     3     5
     0     0
 2  S────────>  1     2     4    ▲6     5

 3        0     1     2     4     5     5

 4        1     1     1     3     4     5

 5        2     1     2     3     5     6

In stock: 4 straights, 6 curves, 0 bridges, 2 tunnels.
At height 0, heading east into B2 (ground 1). Fits: s l r t t-1

>>> save w
Saved 8 valleys to w.

>>> clear
Took up 1 piece.

          A     B     C     D     E     F

 1        1     2     3     3     3     5
     0
 2  S──>  0     1     2     4    ▲6     5

 3        0     1     2     4     5     5

 4        1     1     1     3     4     5

 5        2     1     2     3     5     6

In stock: 5 straights, 6 curves, 0 bridges, 2 tunnels.
At height 0, heading east into A2 (ground 0). Fits: s l r t-1

>>> load w
Loaded 8 valleys from w.

== Valley 2: Mole's Meadow ==
There's no timber for bridges here. Dig first, and pass over the tunnel later.

Climb from the station S, at height 0, to the summit ▲ on E2, at height 6.
Each piece may rise or fall by 1 at most. Crossings need a clearance of 3.
The train is an engine and 6 cars, each one piece long. To pass above its
own tail, it needs a loop of at most 6 pieces.

          A     B     C     D     E     F

 1        1     2     3     3     3     5
     0     0
 2  S────────>  1     2     4    ▲6     5

 3        0     1     2     4     5     5

 4        1     1     1     3     4     5

 5        2     1     2     3     5     6

In stock: 4 straights, 6 curves, 0 bridges, 2 tunnels.
At height 0, heading east into B2 (ground 1). Fits: s l r t t-1

