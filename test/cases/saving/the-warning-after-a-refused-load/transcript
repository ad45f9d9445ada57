>>> s s
          A     B     C     D     E

 1        7     6     6     7     9

 2        4     4     3     5     7
     0     0     1
 3  S──────────────>  2     3     6

 4        3     6     7    ▲8     7

 5        6     7     7     7     6

In stock: 2 straights, 4 curves, 1 bridge, 0 tunnels.
At height 1, heading east into C3 (ground 2). Fits: s l r

>>> load notes.txt
Can't load notes.txt: line 1: expected valley, then a name of 1 to 200 characters, none a control character.

>>> save notes.txt
Can't save notes.txt: it already exists. Save again to replace it.

>>> save empty.txt
Can't save empty.txt: it already exists. Save again to replace it.

>>> load notes.txt
Can't load notes.txt: line 1: expected valley, then a name of 1 to 200 characters, none a control character.

>>> l
          A     B     C     D     E

 1        7     6     6     7     9

 2        4     4     3     5     7
     0     0     1    ^2
 3  S─────────────────╯     3     6

 4        3     6     7    ▲8     7

 5        6     7     7     7     6

In stock: 2 straights, 3 curves, 1 bridge, 0 tunnels.
At height 2, heading north into C2 (ground 3). Fits: s l r

>>> save notes.txt
Saved 8 valleys to notes.txt.

>>> clear
Took up 3 pieces.

          A     B     C     D     E

 1        7     6     6     7     9

 2        4     4     3     5     7
     0
 3  S──>  0     1     2     3     6

 4        3     6     7    ▲8     7

 5        6     7     7     7     6

In stock: 4 straights, 4 curves, 1 bridge, 0 tunnels.
At height 0, heading east into A3 (ground 0). Fits: s l r b+1

>>> load notes.txt
Loaded 8 valleys from notes.txt.

== Valley 1: Pigtail Knoll ==
Wind once around the knoll, and bridge your own track.

Climb from the station S, at height 0, to the summit ▲ on D4, at height 8.
Each piece may rise or fall by 1 at most. Crossings need a clearance of 3.
The train is an engine and 4 cars, each one piece long. To pass above its
own tail, it needs a loop of at most 4 pieces.

          A     B     C     D     E

 1        7     6     6     7     9

 2        4     4     3     5     7
     0     0     1    ^2
 3  S─────────────────╯     3     6

 4        3     6     7    ▲8     7

 5        6     7     7     7     6

In stock: 2 straights, 3 curves, 1 bridge, 0 tunnels.
At height 2, heading north into C2 (ground 3). Fits: s l r

>>> load empty.txt
Can't load empty.txt: line 1: expected valley, then a name of 1 to 200 characters, none a control character.

