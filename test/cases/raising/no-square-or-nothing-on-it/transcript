>>> raise A3
Can't raise A3: there's no bridge or tunnel there.

>>> s s l l l b+1
          A     B     C     D     E

 1        7     6     6     7     9
                 4     3
 2        4     ╭─────╮     5     7
     0     0    ║5/1  │2
 3  S───────────║─────╯     3     6
                v
 4        3     6     7    ▲8     7

 5        6     7     7     7     6

In stock: 2 straights, 1 curve, 0 bridges, 0 tunnels.
At height 5, heading south into B4 (ground 6). Fits: s l r

>>> raise A3
Can't raise A3: there's no bridge or tunnel there.

>>> lower c3
Can't lower C3: there's no bridge or tunnel there.

>>> raise E5
Can't raise E5: there's no bridge or tunnel there.

>>> lower Z99
Can't lower Z99: there's no bridge or tunnel there.

>>> raise
Say which square, as in: raise C2

>>> lower 3
Say which square, as in: lower C2

>>> raise B3 2
Say which square, as in: raise C2

>>> lower A0
Say which square, as in: lower C2

>>> plan
== Valley 1: Pigtail Knoll ==
Wind once around the knoll, and bridge your own track.

Climb from the station S, at height 0, to the summit ▲ on D4, at height 8.
Each piece may rise or fall by 1 at most. Crossings need a clearance of 3.
The train is an engine and 4 cars, each one piece long. To pass above its
own tail, it needs a loop of at most 4 pieces.

          A     B     C     D     E

 1        7     6     6     7     9
                 4     3
 2        4     ╭─────╮     5     7
     0     0    ║5/1  │2
 3  S───────────║─────╯     3     6
                v
 4        3     6     7    ▲8     7

 5        6     7     7     7     6

In stock: 2 straights, 1 curve, 0 bridges, 0 tunnels.
At height 5, heading south into B4 (ground 6). Fits: s l r

