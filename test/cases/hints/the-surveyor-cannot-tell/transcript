>>> load bare.txt
Can't load bare.txt: Broad Dale needs a solution: the surveyor can't tell.

>>> load dale.txt
Loaded 1 valley from dale.txt.

== Valley 9: Broad Dale ==
There's room here, and stock to spare.

Climb from the station S, at height 0, to the summit ▲ on K3, at height 48.
Each piece may rise or fall by 3 at most. Crossings need a clearance of 6.
The train is an engine and 8 cars, each one piece long. To pass above its
own tail, it needs a loop of at most 8 pieces.

          A     B     C     D     E     F     G     H     I     J     K     L

 1       12    14    19    19    23    25    26    30    31    35    35    38

 2       11    15    14    17    21    25    26    27    32    31    36    37

 3        7    10    13    17    17    21    24    25    45    46   ▲48    34

 4        7     9    11    14    16    18    22    24    44    28    31    35

 5        5     6    11    10    25    23    22    21    42    27    29    31

 6        4     4     8    10    28    14    20    21    41    24    24    29
     0
 7  S──>  3     6     9    12    13    16    19    17    39    20    22    27

 8        1     4     7    11    33    34    36    37    38    25    25    28

 9        4     8    11    10    13    15    18    21    24    25    26    30

10        6     9    13    15    16    19    22    22    27    29    32    34

In stock: 30 straights, 30 curves, 10 bridges, 10 tunnels.
At height 0, heading east into A7 (ground 3). Fits: s l r t+2 t+1 t t-1 t-2 t-3

>>> l
          A     B     C     D     E     F     G     H     I     J     K     L

 1       12    14    19    19    23    25    26    30    31    35    35    38

 2       11    15    14    17    21    25    26    27    32    31    36    37

 3        7    10    13    17    17    21    24    25    45    46   ▲48    34

 4        7     9    11    14    16    18    22    24    44    28    31    35

 5        5     6    11    10    25    23    22    21    42    27    29    31

 6        4     4     8    10    28    14    20    21    41    24    24    29
     0    ^3
 7  S─────╯     6     9    12    13    16    19    17    39    20    22    27

 8        1     4     7    11    33    34    36    37    38    25    25    28

 9        4     8    11    10    13    15    18    21    24    25    26    30

10        6     9    13    15    16    19    22    22    27    29    32    34

In stock: 30 straights, 29 curves, 10 bridges, 10 tunnels.
At height 3, heading north into A6 (ground 4). Fits: s l r b+3 b+2 t t-1 t-2 t-3

>>> hint
The surveyor can't tell from here.

>>> undo
Took up 1 piece.

          A     B     C     D     E     F     G     H     I     J     K     L

 1       12    14    19    19    23    25    26    30    31    35    35    38

 2       11    15    14    17    21    25    26    27    32    31    36    37

 3        7    10    13    17    17    21    24    25    45    46   ▲48    34

 4        7     9    11    14    16    18    22    24    44    28    31    35

 5        5     6    11    10    25    23    22    21    42    27    29    31

 6        4     4     8    10    28    14    20    21    41    24    24    29
     0
 7  S──>  3     6     9    12    13    16    19    17    39    20    22    27

 8        1     4     7    11    33    34    36    37    38    25    25    28

 9        4     8    11    10    13    15    18    21    24    25    26    30

10        6     9    13    15    16    19    22    22    27    29    32    34

In stock: 30 straights, 30 curves, 10 bridges, 10 tunnels.
At height 0, heading east into A7 (ground 3). Fits: s l r t+2 t+1 t t-1 t-2 t-3

>>> hint
The surveyor would lay: s

