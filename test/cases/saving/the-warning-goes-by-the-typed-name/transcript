>>> load goats.txt
Loaded 1 valley from goats.txt.

== Valley 9: Goat Pass ==
Mind the goats.

Climb from the station S, at height 0, to the summit ▲ on D2, at height 5.
Each piece may rise or fall by 1 at most. Crossings need a clearance of 3.
The train is an engine and 4 cars, each one piece long. To pass above its
own tail, it needs a loop of at most 4 pieces.

          A     B     C     D

 1        1     2     2     5
     0     0     0
 2  S──────────────>  1    ▲5

 3        1     3     3     4

In stock: 2 straights, 5 curves, 1 bridge, 0 tunnels.
At height 0, heading east into C2 (ground 1). Fits: s l r

>>> l
          A     B     C     D

 1        1     2     2     5
     0     0     0    ^1
 2  S─────────────────╯    ▲5

 3        1     3     3     4

In stock: 2 straights, 4 curves, 1 bridge, 0 tunnels.
At height 1, heading north into C1 (ground 2). Fits: s l r

>>> save ./goats.txt
Can't save ./goats.txt: it already exists. Save again to replace it.

>>> load goats.txt
Loaded 1 valley from goats.txt.

== Valley 9: Goat Pass ==
Mind the goats.

Climb from the station S, at height 0, to the summit ▲ on D2, at height 5.
Each piece may rise or fall by 1 at most. Crossings need a clearance of 3.
The train is an engine and 4 cars, each one piece long. To pass above its
own tail, it needs a loop of at most 4 pieces.

          A     B     C     D

 1        1     2     2     5
     0     0     0
 2  S──────────────>  1    ▲5

 3        1     3     3     4

In stock: 2 straights, 5 curves, 1 bridge, 0 tunnels.
At height 0, heading east into C2 (ground 1). Fits: s l r

>>> save goats.txt
Saved 9 valleys to goats.txt.

>>> save ./goats.txt
Saved 9 valleys to ./goats.txt.

