>>> s s
          A     B     C     D     E

 1        7     6     6     7     9

 2        4     4     3     5     7
     0     0     1
 3  S──────────────>  2     3     6

 4        3     6     7    ▲8     7

 5        6     7     7     7     6

In stock: 2 straights, 4 curves, 1 bridge, 0 tunnels.
At height 1, heading east into C3 (ground 2). Fits: s l r

>>> load easy.txt
Loaded 1 valley from easy.txt.

== Valley 9: Valley 1: Pigtail Knoll ==
Wind once around the knoll, and bridge your own track.

Climb from the station S, at height 0, to the summit ▲ on D4, at height 8.
Each piece may rise or fall by 1 at most. Crossings need a clearance of 2.
The train is an engine and 4 cars, each one piece long. To pass above its
own tail, it needs a loop of at most 4 pieces.

          A     B     C     D     E

 1        7     6     6     7     9

 2        4     4     3     5     7
     0
 3  S──>  0     1     2     3     6

 4        3     6     7    ▲8     7

 5        6     7     7     7     6

In stock: 4 straights, 4 curves, 1 bridge, 0 tunnels.
At height 0, heading east into A3 (ground 0). Fits: s l r b+1

>>> load low.txt
Can't load low.txt: Goat Pass can be climbed head on.

>>> load near.txt
Can't load near.txt: Old Quarry has a solution that isn't a perfect line.

>>> load short.txt
Can't load short.txt: Goat Pass has no perfect line.

>>> load long.txt
Can't load long.txt: Goat Pass has no perfect line.

>>> load steep.txt
Can't load steep.txt: Goat Pass has track that fails at piece 4: it would rise by 4, and the limit is 1.

>>> valleys
  1. Pigtail Knoll
  2. Mole's Meadow
  3. Long Viaduct
  4. Shepherd's Wall
  5. The Corkscrew
  6. Ore Road
  7. Widow's Knot
  8. Eagle's Stair
> 9. Valley 1: Pigtail Knoll

>>> plan
== Valley 9: Valley 1: Pigtail Knoll ==
Wind once around the knoll, and bridge your own track.

Climb from the station S, at height 0, to the summit ▲ on D4, at height 8.
Each piece may rise or fall by 1 at most. Crossings need a clearance of 2.
The train is an engine and 4 cars, each one piece long. To pass above its
own tail, it needs a loop of at most 4 pieces.

          A     B     C     D     E

 1        7     6     6     7     9

 2        4     4     3     5     7
     0
 3  S──>  0     1     2     3     6

 4        3     6     7    ▲8     7

 5        6     7     7     7     6

In stock: 4 straights, 4 curves, 1 bridge, 0 tunnels.
At height 0, heading east into A3 (ground 0). Fits: s l r b+1

