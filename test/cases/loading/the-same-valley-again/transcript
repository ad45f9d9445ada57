>>> load pack.txt
Loaded 2 valleys from pack.txt.

== Valley 9: Goat Pass ==
Mind the goats.

Climb from the station S, at height 0, to the summit ▲ on D2, at height 5.
Each piece may rise or fall by 1 at most. Crossings need a clearance of 3.
The train is an engine and 4 cars, each one piece long. To pass above its
own tail, it needs a loop of at most 4 pieces.

          A     B     C     D

 1        1     2     2     5
     0
 2  S──>  0     0     1    ▲5

 3        1     3     3     4

 4        1     4     3     5

In stock: 4 straights, 5 curves, 1 bridge, 0 tunnels.
At height 0, heading east into A2 (ground 0). Fits: s l r b+1

>>> s s l
          A     B     C     D

 1        1     2     2     5
     0     0     0    ^1
 2  S─────────────────╯    ▲5

 3        1     3     3     4

 4        1     4     3     5

In stock: 2 straights, 4 curves, 1 bridge, 0 tunnels.
At height 1, heading north into C1 (ground 2). Fits: s l r

>>> load pack.txt
Loaded 2 valleys from pack.txt.

== Valley 9: Goat Pass ==
Mind the goats.

Climb from the station S, at height 0, to the summit ▲ on D2, at height 5.
Each piece may rise or fall by 1 at most. Crossings need a clearance of 3.
The train is an engine and 4 cars, each one piece long. To pass above its
own tail, it needs a loop of at most 4 pieces.

          A     B     C     D

 1        1     2     2     5
     0     0     0    ^1
 2  S─────────────────╯    ▲5

 3        1     3     3     4

 4        1     4     3     5

In stock: 2 straights, 4 curves, 1 bridge, 0 tunnels.
At height 1, heading north into C1 (ground 2). Fits: s l r

>>> next
== Valley 10: Old Quarry ==
The stone is gone, but the view remains.

Climb from the station S, at height 10, to the summit ▲ on D3, at height 19.
Each piece may rise or fall by 2 at most. Crossings need a clearance of 4.
The train is an engine and 6 cars, each one piece long. To pass above its
own tail, it needs a loop of at most 6 pieces.

          A     B     C     D     E

 1       16    14    15    19    25

 2       13    15    13    16    21
     10
 3  S──> 10    14    12   ▲19    19

 4       11    13    15    17    20

In stock: 4 straights, 6 curves, 1 bridge, 1 tunnel.
At height 10, heading east into A3 (ground 10). Fits: s l r b+2 b+1 t-1 t-2

>>> s t
          A     B     C     D     E

 1       16    14    15    19    25

 2       13    15    13    16    21
     10    10    10
 3  S────────┄┄┄┄┄┄> 12   ▲19    19

 4       11    13    15    17    20

In stock: 3 straights, 6 curves, 1 bridge, 0 tunnels.
At height 10, heading east into C3 (ground 12). Fits: s l r

>>> load more.txt
Loaded 1 valley from more.txt.

== Valley 9: Goat Pass ==
Mind the goats.

Climb from the station S, at height 0, to the summit ▲ on D2, at height 5.
Each piece may rise or fall by 1 at most. Crossings need a clearance of 3.
The train is an engine and 4 cars, each one piece long. To pass above its
own tail, it needs a loop of at most 4 pieces.

          A     B     C     D

 1        1     2     2     5
     0
 2  S──>  0     0     1    ▲5

 3        1     3     3     4

 4        1     4     3     5

In stock: 6 straights, 5 curves, 1 bridge, 0 tunnels.
At height 0, heading east into A2 (ground 0). Fits: s l r b+1

>>> valleys
  1. Pigtail Knoll
  2. Mole's Meadow
  3. Long Viaduct
  4. Shepherd's Wall
  5. The Corkscrew
  6. Ore Road
  7. Widow's Knot
  8. Eagle's Stair
> 9. Goat Pass
  10. Old Quarry

>>> next
== Valley 10: Old Quarry ==
The stone is gone, but the view remains.

Climb from the station S, at height 10, to the summit ▲ on D3, at height 19.
Each piece may rise or fall by 2 at most. Crossings need a clearance of 4.
The train is an engine and 6 cars, each one piece long. To pass above its
own tail, it needs a loop of at most 6 pieces.

          A     B     C     D     E

 1       16    14    15    19    25

 2       13    15    13    16    21
     10    10    10
 3  S────────┄┄┄┄┄┄> 12   ▲19    19

 4       11    13    15    17    20

In stock: 3 straights, 6 curves, 1 bridge, 0 tunnels.
At height 10, heading east into C3 (ground 12). Fits: s l r

