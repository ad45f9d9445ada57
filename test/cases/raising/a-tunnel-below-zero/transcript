>>> valley 2
== Valley 2: Mole's Meadow ==
There's no timber for bridges here. Dig first, and pass over the tunnel later.

Climb from the station S, at height 0, to the summit ▲ on E2, at height 6.
Each piece may rise or fall by 1 at most. Crossings need a clearance of 3.
The train is an engine and 6 cars, each one piece long. To pass above its
own tail, it needs a loop of at most 6 pieces.

          A     B     C     D     E     F

 1        1     2     3     3     3     5
     0
 2  S──>  0     1     2     4    ▲6     5

 3        0     1     2     4     5     5

 4        1     1     1     3     4     5

 5        2     1     2     3     5     6

In stock: 5 straights, 6 curves, 0 bridges, 2 tunnels.
At height 0, heading east into A2 (ground 0). Fits: s l r t-1

>>> s t
          A     B     C     D     E     F

 1        1     2     3     3     3     5
     0     0     0
 2  S────────┄┄┄┄┄┄>  2     4    ▲6     5

 3        0     1     2     4     5     5

 4        1     1     1     3     4     5

 5        2     1     2     3     5     6

In stock: 4 straights, 6 curves, 0 bridges, 1 tunnel.
At height 0, heading east into C2 (ground 2). Fits: t+1 t t-1

>>> lower B2
Lowered the tunnel on B2 to -1.

          A     B     C     D     E     F

 1        1     2     3     3     3     5
     0     0     -1
 2  S─────────┄┄┄┄┄>  2     4    ▲6     5

 3        0     1     2     4     5     5

 4        1     1     1     3     4     5

 5        2     1     2     3     5     6

In stock: 4 straights, 6 curves, 0 bridges, 1 tunnel.
At height -1, heading east into C2 (ground 2). Fits: t+1 t t-1

>>> raise B2
Raised the tunnel on B2 to 0.

          A     B     C     D     E     F

 1        1     2     3     3     3     5
     0     0     0
 2  S────────┄┄┄┄┄┄>  2     4    ▲6     5

 3        0     1     2     4     5     5

 4        1     1     1     3     4     5

 5        2     1     2     3     5     6

In stock: 4 straights, 6 curves, 0 bridges, 1 tunnel.
At height 0, heading east into C2 (ground 2). Fits: t+1 t t-1

>>> undo 1
Took up 1 piece.

          A     B     C     D     E     F

 1        1     2     3     3     3     5
     0     0
 2  S────────>  1     2     4    ▲6     5

 3        0     1     2     4     5     5

 4        1     1     1     3     4     5

 5        2     1     2     3     5     6

In stock: 4 straights, 6 curves, 0 bridges, 2 tunnels.
At height 0, heading east into B2 (ground 1). Fits: s l r t t-1

>>> lower B2
Can't lower B2: there's no bridge or tunnel there.

