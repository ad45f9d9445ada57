>>> LOAD  My Goats.txt 
Loaded 1 valley from My Goats.txt.

== Valley 9: Goat Pass ==
Mind the goats.

Climb from the station S, at height 0, to the summit ▲ on D2, at height 5.
Each piece may rise or fall by 1 at most. Crossings need a clearance of 3.
The train is an engine and 4 cars, each one piece long. To pass above its
own tail, it needs a loop of at most 4 pieces.

          A     B     C     D

 1        1     2     2     5
     0
 2  S──>  0     0     1    ▲5

 3        1     3     3     4

 4        1     4     3     5

In stock: 4 straights, 5 curves, 1 bridge, 0 tunnels.
At height 0, heading east into A2 (ground 0). Fits: s l r b+1

>>> valleys
  1. Pigtail Knoll
  2. Mole's Meadow
  3. Long Viaduct
  4. Shepherd's Wall
  5. The Corkscrew
  6. Ore Road
  7. Widow's Knot
  8. Eagle's Stair
> 9. Goat Pass

>>> s s
          A     B     C     D

 1        1     2     2     5
     0     0     0
 2  S──────────────>  1    ▲5

 3        1     3     3     4

 4        1     4     3     5

In stock: 2 straights, 5 curves, 1 bridge, 0 tunnels.
At height 0, heading east into C2 (ground 1). Fits: s l r

>>> hint
The surveyor would lay: l

>>> l l l b+1 l s l s
          A     B     C     D
                 2     2
 1        1     ╭─────╮     5
     0     0    ║3/0  │1     5
 2  S───────────║─────╯     ▲
                │3     3    │4
 3        1     ╰───────────╯

 4        1     4     3     5

In stock: 0 straights, 0 curves, 0 bridges, 0 tunnels.

  5                               ╭──▲
  4                            ╭──╯░░
  3        x          ╭══──────╯░░░░░
  2             ╭─────╯╎ ░░░░░░░░░░░░
  1          ╭──╯░░░░░ ╎ ░░░░░░░░░░░░
  0 ─────────╯░░░░░░░░ x ░░░░░░░░░░░░
    ░░░░░░░░░░░░░░░░░░░░░░░░░░░░░░░░░
     S  A2 B2 C2 C1 B1 B2 B3 C3 D3 D2

The train sets off (@ is the engine, o a car).
  A2 straight  0  @.........
  B2 straight  0  o@........
  C2 curve     1  oo@.......
  C1 curve     2  ooo@......
  B1 curve     2  oooo@.....
  B2 bridge    3  .oooo@....  passes 3 above its last car!
  B3 curve     3  ..oooo@...
  C3 straight  3  ...oooo@..
  D3 curve     4  ....oooo@.
  D2 straight  5  .....oooo@

The owner's photograph, taken over B2:

          A     B     C     D
                 2     2
 1        1     o─────o     5
     0     0    ║3/0  │1     5
 2  S───────────@─────o     ▲
                │3     3    │4
 3        1     ╰───────────╯

 4        1     4     3     5

SOLVED, with a perfect line: the engine passes above its own last car.
Type valleys to see which are left.

>>> valley 8
== Valley 8: Eagle's Stair ==
Three surveyors have called it impossible. The owner has printed the tickets.

Climb from the station S, at height 0, to the summit ▲ on G6, at height 32.
Each piece may rise or fall by 2 at most. Crossings need a clearance of 5.
The train is an engine and 6 cars, each one piece long. To pass above its
own tail, it needs a loop of at most 6 pieces.

          A     B     C     D     E     F     G     H

 1        1     0     2     7     9    11    17    19

 2        2     5     7     8    11    10    17    19
     0
 3  S──>  0     7     9    11    13    15    17    22

 4        8     9    11    14    18    20    19    25

 5       12    12    14    16    20    26    26    28

 6       13    13    15    18    22    27   ▲32    30

 7       14    15    19    21    24    25    23    28

In stock: 7 straights, 10 curves, 3 bridges, 2 tunnels.
At height 0, heading east into A3 (ground 0). Fits: s l r b+2 b+1 t-1 t-2

>>> next
== Valley 9: Goat Pass ==
Mind the goats.

Climb from the station S, at height 0, to the summit ▲ on D2, at height 5.
Each piece may rise or fall by 1 at most. Crossings need a clearance of 3.
The train is an engine and 4 cars, each one piece long. To pass above its
own tail, it needs a loop of at most 4 pieces.

          A     B     C     D
                 2     2
 1        1     ╭─────╮     5
     0     0    ║3/0  │1     5
 2  S───────────║─────╯     ▲
                │3     3    │4
 3        1     ╰───────────╯

 4        1     4     3     5

In stock: 0 straights, 0 curves, 0 bridges, 0 tunnels.

