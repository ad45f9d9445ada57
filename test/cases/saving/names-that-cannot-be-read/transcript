>>> s s
          A     B     C     D     E

 1        7     6     6     7     9

 2        4     4     3     5     7
     0     0     1
 3  S──────────────>  2     3     6

 4        3     6     7    ▲8     7

 5        6     7     7     7     6

In stock: 2 straights, 4 curves, 1 bridge, 0 tunnels.
At height 1, heading east into C3 (ground 2). Fits: s l r

>>> save caf�
Can't save caf�: its name has a character that can't be read.

>>> load caf�
Can't load caf�: its name has a character that can't be read.

>>> save nowhere/�
Can't save nowhere/�: its name has a character that can't be read.

>>> save café
Saved 8 valleys to café.

>>> s
          A     B     C     D     E

 1        7     6     6     7     9

 2        4     4     3     5     7
     0     0     1     2
 3  S────────────────────>  3     6

 4        3     6     7    ▲8     7

 5        6     7     7     7     6

In stock: 1 straight, 4 curves, 1 bridge, 0 tunnels.
At height 2, heading east into D3 (ground 3). Fits: s l r

>>> load café
Loaded 8 valleys from café.

== Valley 1: Pigtail Knoll ==
Wind once around the knoll, and bridge your own track.

Climb from the station S, at height 0, to the summit ▲ on D4, at height 8.
Each piece may rise or fall by 1 at most. Crossings need a clearance of 3.
The train is an engine and 4 cars, each one piece long. To pass above its
own tail, it needs a loop of at most 4 pieces.

          A     B     C     D     E

 1        7     6     6     7     9

 2        4     4     3     5     7
     0     0     1
 3  S──────────────>  2     3     6

 4        3     6     7    ▲8     7

 5        6     7     7     7     6

In stock: 2 straights, 4 curves, 1 bridge, 0 tunnels.
At height 1, heading east into C3 (ground 2). Fits: s l r

