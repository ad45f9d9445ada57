>>> valley 3
== Valley 3: Long Viaduct ==
The river has cut a deep gorge, and the summit is on the wrong side of it.

Climb from the station S, at height 0, to the summit ▲ on D1, at height 13.
Each piece may rise or fall by 2 at most. Crossings need a clearance of 5.
The train is an engine and 8 cars, each one piece long. To pass above its
own tail, it needs a loop of at most 8 pieces.

          A     B     C     D     E     F     G

 1        6     7     9   ▲13    11    12    14

 2        4     6     7     6     6     8    13
     0
 3  S──>  0     2     3     3     2     7    11

 4        1     2     3     1     2     6    10

 5        4     6     5     6     6     9    10

 6        6     8     8    10    10    11    12

In stock: 6 straights, 7 curves, 3 bridges, 0 tunnels.
At height 0, heading east into A3 (ground 0). Fits: s l r b+2 b+1

>>> s s s s r r b l l l b+2 b
          A     B     C     D     E     F     G

 1        6     7     9   ▲13    11    12    14

 2        4     6     7     6     6     8    13
     0     0     2     3    ^8/3   2
 3  S───────────────────────║─────╮     7    11
                       3    ║8/2  │2
 4        1     2     ╭───══║═══──╯     6    10
                      │5    ║6
 5        4     6     ╰─────╯     6     9    10

 6        6     8     8    10    10    11    12

In stock: 2 straights, 2 curves, 0 bridges, 0 tunnels.
At height 8, heading north into D2 (ground 6). Fits: s l r

>>> lower D4
Lowered the bridge on D4 to 7.

          A     B     C     D     E     F     G

 1        6     7     9   ▲13    11    12    14

 2        4     6     7     6     6     8    13
     0     0     2     3    ^8/3   2
 3  S───────────────────────║─────╮     7    11
                       3    ║7/2  │2
 4        1     2     ╭───══║═══──╯     6    10
                      │5    ║6
 5        4     6     ╰─────╯     6     9    10

 6        6     8     8    10    10    11    12

In stock: 2 straights, 2 curves, 0 bridges, 0 tunnels.
At height 8, heading north into D2 (ground 6). Fits: s l r

>>> profile
 13                                           ▲
 12
 11
 10
  9
  8              x                      ╭══
  7                       x          ╭══╯╎
  6                               ╭──╯╎  ╎
  5                            ╭──╯░░ ╎  ╎
  4                            │░░░░░ ╎  ╎
  3          ╭─────╮        ╭──╯░░░░░ ╎  x
  2       ╭──╯░░░░░╰─────═══╯░░░░░░░░ x ░░░
  1       │░░░░░░░░░░░░░░ ╎ ░░░░░░░░░ ╎ ░░░
  0 ──────╯░░░░░░░░░░░░░░░░░░░░░░░░░░░░░░░░
    ░░░░░░░░░░░░░░░░░░░░░░░░░░░░░░░░░░░░░░░
     S  A3 B3 C3 D3 E3 E4 D4 C4 C5 D5 D4 D3

