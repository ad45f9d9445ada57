OVER ITS OWN TAIL
Lay pieces by typing a line such as: s s l
Type help for the pieces and the commands.

== Valley 1: Pigtail Knoll ==
Wind once around the knoll, and bridge your own track.

Climb from the station S, at height 0, to the summit ▲ on D4, at height 8.
Each piece may rise or fall by 1 at most. Crossings need a clearance of 3.
The train is an engine and 4 cars, each one piece long. To pass above its
own tail, it needs a loop of at most 4 pieces.

          A     B     C     D     E

 1        7     6     6     7     9

 2        4     4     3     5     7
     0
 3  S──>  0     1     2     3     6

 4        3     6     7    ▲8     7

 5        6     7     7     7     6

In stock: 4 straights, 4 curves, 1 bridge, 0 tunnels.
At height 0, heading east into A3 (ground 0). Fits: s l r b+1

