>>> load meadow.txt
Loaded 1 valley from meadow.txt.

== Valley 9: Water Meadow ==
It's flat until the very end.

Climb from the station S, at height 5, to the summit ▲ on A1, at height 12.
Each piece may rise or fall by 2 at most. Crossings need a clearance of 2.
The train is an engine and 4 cars, each one piece long. To pass above its
own tail, it needs a loop of at most 4 pieces.

          A     B     C     D     E

 1      ▲12    11     9     7     5

 2        5     5     5     5     5
     5
 3  S──>  5     5     5     5     5

 4        5     5     5     5     5

In stock: 14 straights, 8 curves, 2 bridges, 2 tunnels.
At height 5, heading east into A3 (ground 5). Fits: s l r b+2 b+1 t-1 t-2

>>> b+2
          A     B     C     D     E

 1      ▲12    11     9     7     5

 2        5     5     5     5     5
     5     7
 3  S──══════>  5     5     5     5

 4        5     5     5     5     5

In stock: 14 straights, 8 curves, 1 bridge, 2 tunnels.
At height 7, heading east into B3 (ground 5). Fits: s l r b+2 b+1 b b-1

>>> raise A3
Can't raise A3: it would rise by 3, and the limit is 2.

>>> lower A3
Lowered the bridge on A3 to 6.

          A     B     C     D     E

 1      ▲12    11     9     7     5

 2        5     5     5     5     5
     5     6
 3  S──══════>  5     5     5     5

 4        5     5     5     5     5

In stock: 14 straights, 8 curves, 1 bridge, 2 tunnels.
At height 6, heading east into B3 (ground 5). Fits: s l r b+2 b+1 b t-2

>>> lower A3
Can't lower A3: a bridge at 5 isn't above the ground, at 5.

>>> b+1 l
          A     B     C     D     E

 1      ▲12    11     9     7     5

 2        5     5     5     5     5
     5     6     7    ^5
 3  S──═════════════──╯     5     5

 4        5     5     5     5     5

In stock: 14 straights, 7 curves, 0 bridges, 2 tunnels.
At height 5, heading north into C2 (ground 5). Fits: s l r t-1 t-2

>>> raise B3
Can't raise B3: the next piece would fall by 3, and the limit is 2.

>>> clear
Took up 3 pieces.

          A     B     C     D     E

 1      ▲12    11     9     7     5

 2        5     5     5     5     5
     5
 3  S──>  5     5     5     5     5

 4        5     5     5     5     5

In stock: 14 straights, 8 curves, 2 bridges, 2 tunnels.
At height 5, heading east into A3 (ground 5). Fits: s l r b+2 b+1 t-1 t-2

>>> s t-1 l l l b+1
          A     B     C     D     E

 1      ▲12    11     9     7     5
                 5     5
 2        5     ╭─────╮     5     5
     5     5    ║6/4  │5
 3  S─────────┄┄║┄┄───╯     5     5
                v
 4        5     5     5     5     5

In stock: 13 straights, 5 curves, 1 bridge, 1 tunnel.
At height 6, heading south into B4 (ground 5). Fits: s l r b+2 b+1 b t-2

>>> lower B3
Can't lower B3: a bridge at 5 isn't above the ground, at 5.

>>> clear
Took up 6 pieces.

          A     B     C     D     E

 1      ▲12    11     9     7     5

 2        5     5     5     5     5
     5
 3  S──>  5     5     5     5     5

 4        5     5     5     5     5

In stock: 14 straights, 8 curves, 2 bridges, 2 tunnels.
At height 5, heading east into A3 (ground 5). Fits: s l r b+2 b+1 t-1 t-2

>>> s t-2 l l l s
          A     B     C     D     E

 1      ▲12    11     9     7     5
                 5     5
 2        5     ╭─────╮     5     5
     5     5    │5/3  │5
 3  S─────────┄┄│┄┄───╯     5     5
                v
 4        5     5     5     5     5

In stock: 12 straights, 5 curves, 2 bridges, 1 tunnel.
At height 5, heading south into B4 (ground 5). Fits: s l r b+2 b+1 t-1 t-2

>>> raise B3
Can't raise B3: the crossing would clear by 1, and it needs 2.

>>> lower B3
Can't lower B3: it would fall by 3, and the limit is 2.

