>>> s s
          A     B     C     D     E

 1        7     6     6     7     9

 2        4     4     3     5     7
     0     0     1
 3  S──────────────>  2     3     6

 4        3     6     7    ▲8     7

 5        6     7     7     7     6

In stock: 2 straights, 4 curves, 1 bridge, 0 tunnels.
At height 1, heading east into C3 (ground 2). Fits: s l r

>>> undo 1 2
Say how many pieces to take up, as in: undo 3

>>> U 1 x
Say how many pieces to take up, as in: undo 3

>>> undo x
Say how many pieces to take up, as in: undo 3

>>> clear 2
I don't understand "2" here. Type help for the commands.

>>> valley 1 2
I don't understand "2" here. Type help for the commands.

>>> valley x 2
I don't understand "x" here. Type help for the commands.

>>> hint s l
I don't understand "s" here. Type help for the commands.

>>> quit now
I don't understand "now" here. Type help for the commands.

>>> Q NOW
I don't understand "now" here. Type help for the commands.

>>> map 3
I don't understand "3" here. Type help for the commands.

>>> ? me
I don't understand "me" here. Type help for the commands.

>>> next 2
I don't understand "2" here. Type help for the commands.

>>> valleys 2
I don't understand "2" here. Type help for the commands.

>>> s s undo
I don't understand "undo" here. Type help for the commands.

>>> raise B3 2
Say which square, as in: raise C2

>>> plan
== Valley 1: Pigtail Knoll ==
Wind once around the knoll, and bridge your own track.

Climb from the station S, at height 0, to the summit ▲ on D4, at height 8.
Each piece may rise or fall by 1 at most. Crossings need a clearance of 3.
The train is an engine and 4 cars, each one piece long. To pass above its
own tail, it needs a loop of at most 4 pieces.

          A     B     C     D     E

 1        7     6     6     7     9

 2        4     4     3     5     7
     0     0     1
 3  S──────────────>  2     3     6

 4        3     6     7    ▲8     7

 5        6     7     7     7     6

In stock: 2 straights, 4 curves, 1 bridge, 0 tunnels.
At height 1, heading east into C3 (ground 2). Fits: s l r

