>>> load short.txt
Can't load short.txt: line 4: expected grade, then a number from 1 to 9.

>>> load ragged.txt
Can't load ragged.txt: line 10: expected ground, then 4 heights from 0 to 99.

>>> load summit.txt
Can't load summit.txt: line 8: expected a summit on the ground, from A1 to D3.

>>> load station.txt
Can't load station.txt: line 7: expected a station beside the ground, in a row from 1 to 3.

>>> load twice.txt
Can't load twice.txt: line 12: expected a name that the file hasn't used yet.

>>> load order.txt
Can't load order.txt: line 13: expected valley or the end of the file.

>>> load many.txt
Can't load many.txt: the game would have 100 valleys, and the limit is 99.

>>> load windows.txt
Loaded 1 valley from windows.txt.

== Valley 9: Goat Pass ==
Mind the goats.

Climb from the station S, at height 0, to the summit ▲ on D2, at height 5.
Each piece may rise or fall by 1 at most. Crossings need a clearance of 3.
The train is an engine and 4 cars, each one piece long. To pass above its
own tail, it needs a loop of at most 4 pieces.

          A     B     C     D

 1        1     2     2     5
     0
 2  S──>  0     0     1    ▲5

 3        1     3     3     4

In stock: 4 straights, 5 curves, 1 bridge, 0 tunnels.
At height 0, heading east into A2 (ground 0). Fits: s l r b+1

