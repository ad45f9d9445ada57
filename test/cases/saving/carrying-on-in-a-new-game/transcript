>>> s s l l l b+1 l s s
          A     B     C     D     E

 1        7     6     6     7     9
                 4     3
 2        4     ╭─────╮     5     7
     0     0    ║5/1  │2
 3  S───────────║─────╯     3     6
                │6     7     8
 4        3     ╰───────────▲     7

 5        6     7     7     7     6

In stock: 0 straights, 0 curves, 0 bridges, 0 tunnels.

  8                            ╭──▲
  7                         ╭──╯░░
  6                      ╭──╯░░░░░
  5        x          ╭══╯░░░░░░░░
  4                ╭──╯╎ ░░░░░░░░░
  3             ╭──╯░░ ╎ ░░░░░░░░░
  2          ╭──╯░░░░░ ╎ ░░░░░░░░░
  1       ╭──╯░░░░░░░░ x ░░░░░░░░░
  0 ──────╯░░░░░░░░░░░░░░░░░░░░░░░
    ░░░░░░░░░░░░░░░░░░░░░░░░░░░░░░
     S  A3 B3 C3 C2 B2 B3 B4 C4 D4

The train sets off (@ is the engine, o a car).
  A3 straight  0  @........
  B3 straight  1  o@.......
  C3 curve     2  oo@......
  C2 curve     3  ooo@.....
  B2 curve     4  oooo@....
  B3 bridge    5  .oooo@...  passes 4 above its last car!
  B4 curve     6  ..oooo@..
  C4 straight  7  ...oooo@.
  D4 straight  8  ....oooo@

The owner's photograph, taken over B3:

          A     B     C     D     E

 1        7     6     6     7     9
                 4     3
 2        4     o─────o     5     7
     0     0    ║5/1  │2
 3  S───────────@─────o     3     6
                │6     7     8
 4        3     ╰───────────▲     7

 5        6     7     7     7     6

SOLVED, with a perfect line: the engine passes above its own last car.
Type next for the next valley.

>>> next
== Valley 2: Mole's Meadow ==
There's no timber for bridges here. Dig first, and pass over the tunnel later.

Climb from the station S, at height 0, to the summit ▲ on E2, at height 6.
Each piece may rise or fall by 1 at most. Crossings need a clearance of 3.
The train is an engine and 6 cars, each one piece long. To pass above its
own tail, it needs a loop of at most 6 pieces.

          A     B     C     D     E     F

 1        1     2     3     3     3     5
     0
 2  S──>  0     1     2     4    ▲6     5

 3        0     1     2     4     5     5

 4        1     1     1     3     4     5

 5        2     1     2     3     5     6

In stock: 5 straights, 6 curves, 0 bridges, 2 tunnels.
At height 0, heading east into A2 (ground 0). Fits: s l r t-1

>>> s s l
          A     B     C     D     E     F

 1        1     2     3     3     3     5
     0     0     1    ^2
 2  S─────────────────╯     4    ▲6     5

 3        0     1     2     4     5     5

 4        1     1     1     3     4     5

 5        2     1     2     3     5     6

In stock: 3 straights, 5 curves, 0 bridges, 2 tunnels.
At height 2, heading north into C1 (ground 3). Fits: s l r t t-1

>>> load goats.txt
Loaded 1 valley from goats.txt.

== Valley 9: Goat Pass ==
Mind the goats.

Climb from the station S, at height 0, to the summit ▲ on D2, at height 5.
Each piece may rise or fall by 1 at most. Crossings need a clearance of 3.
The train is an engine and 4 cars, each one piece long. To pass above its
own tail, it needs a loop of at most 4 pieces.

          A     B     C     D

 1        1     2     2     5
     0
 2  S──>  0     0     1    ▲5

 3        1     3     3     4

 4        1     4     3     5

In stock: 4 straights, 5 curves, 1 bridge, 0 tunnels.
At height 0, heading east into A2 (ground 0). Fits: s l r b+1

>>> s s l
          A     B     C     D

 1        1     2     2     5
     0     0     0    ^1
 2  S─────────────────╯    ▲5

 3        1     3     3     4

 4        1     4     3     5

In stock: 2 straights, 4 curves, 1 bridge, 0 tunnels.
At height 1, heading north into C1 (ground 2). Fits: s l r

>>> save Game.txt
Can't save Game.txt: it already exists. Save again to replace it.

>>> save Game.txt
Saved 9 valleys to Game.txt.

=== a new game ===
>>> valley 3
== Valley 3: Long Viaduct ==
The river has cut a deep gorge, and the summit is on the wrong side of it.

Climb from the station S, at height 0, to the summit ▲ on D1, at height 13.
Each piece may rise or fall by 2 at most. Crossings need a clearance of 5.
The train is an engine and 8 cars, each one piece long. To pass above its
own tail, it needs a loop of at most 8 pieces.

          A     B     C     D     E     F     G

 1        6     7     9   ▲13    11    12    14

 2        4     6     7     6     6     8    13
     0
 3  S──>  0     2     3     3     2     7    11

 4        1     2     3     1     2     6    10

 5        4     6     5     6     6     9    10

 6        6     8     8    10    10    11    12

In stock: 6 straights, 7 curves, 3 bridges, 0 tunnels.
At height 0, heading east into A3 (ground 0). Fits: s l r b+2 b+1

>>> s
          A     B     C     D     E     F     G

 1        6     7     9   ▲13    11    12    14

 2        4     6     7     6     6     8    13
     0     0
 3  S────────>  2     3     3     2     7    11

 4        1     2     3     1     2     6    10

 5        4     6     5     6     6     9    10

 6        6     8     8    10    10    11    12

In stock: 5 straights, 7 curves, 3 bridges, 0 tunnels.
At height 0, heading east into B3 (ground 2). Fits: s l r

>>> load Game.txt
Loaded 9 valleys from Game.txt.

== Valley 2: Mole's Meadow ==
There's no timber for bridges here. Dig first, and pass over the tunnel later.

Climb from the station S, at height 0, to the summit ▲ on E2, at height 6.
Each piece may rise or fall by 1 at most. Crossings need a clearance of 3.
The train is an engine and 6 cars, each one piece long. To pass above its
own tail, it needs a loop of at most 6 pieces.

          A     B     C     D     E     F

 1        1     2     3     3     3     5
     0     0     1    ^2
 2  S─────────────────╯     4    ▲6     5

 3        0     1     2     4     5     5

 4        1     1     1     3     4     5

 5        2     1     2     3     5     6

In stock: 3 straights, 5 curves, 0 bridges, 2 tunnels.
At height 2, heading north into C1 (ground 3). Fits: s l r t t-1

>>> valleys
  1. Pigtail Knoll (perfect)
> 2. Mole's Meadow
  3. Long Viaduct
  4. Shepherd's Wall
  5. The Corkscrew
  6. Ore Road
  7. Widow's Knot
  8. Eagle's Stair
  9. Goat Pass

>>> valley 9
== Valley 9: Goat Pass ==
Mind the goats.

Climb from the station S, at height 0, to the summit ▲ on D2, at height 5.
Each piece may rise or fall by 1 at most. Crossings need a clearance of 3.
The train is an engine and 4 cars, each one piece long. To pass above its
own tail, it needs a loop of at most 4 pieces.

          A     B     C     D

 1        1     2     2     5
     0     0     0    ^1
 2  S─────────────────╯    ▲5

 3        1     3     3     4

 4        1     4     3     5

In stock: 2 straights, 4 curves, 1 bridge, 0 tunnels.
At height 1, heading north into C1 (ground 2). Fits: s l r

>>> hint
The surveyor would lay: l

>>> valley 3
== Valley 3: Long Viaduct ==
The river has cut a deep gorge, and the summit is on the wrong side of it.

Climb from the station S, at height 0, to the summit ▲ on D1, at height 13.
Each piece may rise or fall by 2 at most. Crossings need a clearance of 5.
The train is an engine and 8 cars, each one piece long. To pass above its
own tail, it needs a loop of at most 8 pieces.

          A     B     C     D     E     F     G

 1        6     7     9   ▲13    11    12    14

 2        4     6     7     6     6     8    13
     0
 3  S──>  0     2     3     3     2     7    11

 4        1     2     3     1     2     6    10

 5        4     6     5     6     6     9    10

 6        6     8     8    10    10    11    12

In stock: 6 straights, 7 curves, 3 bridges, 0 tunnels.
At height 0, heading east into A3 (ground 0). Fits: s l r b+2 b+1

