>>> load pack.txt
Loaded 2 valleys from pack.txt.

== Valley 10: Old Quarry ==
The stone is gone, but the view remains.

Climb from the station S, at height 10, to the summit ▲ on D3, at height 19.
Each piece may rise or fall by 2 at most. Crossings need a clearance of 4.
The train is an engine and 6 cars, each one piece long. To pass above its
own tail, it needs a loop of at most 6 pieces.

          A     B     C     D     E

 1       16    14    15    19    25

 2       13    15    13    16    21
     10    10    11   ^12
 3  S────────┄┄┄┄┄┄───╯   ▲19    19

 4       11    13    15    17    20

In stock: 3 straights, 5 curves, 1 bridge, 0 tunnels.
At height 12, heading north into C2 (ground 13). Fits: s l r b+2

>>> valleys
  1. Pigtail Knoll
  2. Mole's Meadow
  3. Long Viaduct
  4. Shepherd's Wall
  5. The Corkscrew
  6. Ore Road
  7. Widow's Knot
  8. Eagle's Stair
  9. Goat Pass (perfect)
> 10. Old Quarry

>>> undo 2
Took up 2 pieces.

          A     B     C     D     E

 1       16    14    15    19    25

 2       13    15    13    16    21
     10    10
 3  S────────> 14    12   ▲19    19

 4       11    13    15    17    20

In stock: 3 straights, 6 curves, 1 bridge, 1 tunnel.
At height 10, heading east into B3 (ground 14). Fits: t+2 t+1 t t-1 t-2

