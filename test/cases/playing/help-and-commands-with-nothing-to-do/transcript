>>> help
Lay pieces one after another, as many to a line as you like: s s l b+1
  s          a straight, on the ground
  l, r       a curve to the train's left or right, on the ground
  b          a level bridge, above the ground. b+1 or b+2 rises, and b-1 falls
  t          a level tunnel, below the ground. It takes a slope in the same way
Track may cross track at a right angle, but not on a curve.
End the line with s, l or r on the summit.

  undo [N]   take up the last piece, or the last N
  clear      take up all the track
  raise SQUARE, lower SQUARE
             move the bridge or tunnel there up or down by 1, as in: raise C2
  plan       show the valley's rules, and the line from above
  profile    show the line from the side, where x marks the other track
  run        show both, and run the train
  hint       ask the surveyor what to do next
  valleys    list the valleys. Go to one with: valley N, or next
  load FILE  add the valleys in a file, with their track
  save FILE  write every valley and its track to a file. If the file exists, and
             this game hasn't loaded or saved it, you get a warning first.
             Save again to replace it
  quit       stop playing

On the plan, an empty square shows the height of its ground. The height of
track is written above it, to the right. ═══ is a bridge, and ┄┄┄ a tunnel.

In a file, a line that starts with # is a remark, and is skipped.
A file has one or more valleys, each with these lines, in this order:
  valley Goat Pass
  story Mind the goats.
  grade 1
  clearance 3
  cars 4
  # straights, curves, bridges, tunnels
  stock 4 5 1 0
  # row, height
  station 2 0
  summit D2
  # a line for each row, north first
  ground 1 2 2 5
  ground 0 0 1 5
  ground 1 3 3 4
  # optional: a perfect line
  solution s s l l l b+1 l s l s
  # optional: the pieces laid so far
  track s s

>>> undo
There's no track to take up.

>>> clear
There's no track to take up.

>>> run
There's no track to run on.

>>> profile
  8       ▲
  7
  6
  5
  4
  3
  2
  1
  0 ───
    ░░░
     S

>>> valley 0
There's no valley 0. The last is 8.

>>> valley 9
There's no valley 9. The last is 8.

>>> s s
          A     B     C     D     E

 1        7     6     6     7     9

 2        4     4     3     5     7
     0     0     1
 3  S──────────────>  2     3     6

 4        3     6     7    ▲8     7

 5        6     7     7     7     6

In stock: 2 straights, 4 curves, 1 bridge, 0 tunnels.
At height 1, heading east into C3 (ground 2). Fits: s l r

>>> run
          A     B     C     D     E

 1        7     6     6     7     9

 2        4     4     3     5     7
     0     0     1
 3  S──────────────>  2     3     6

 4        3     6     7    ▲8     7

 5        6     7     7     7     6

In stock: 2 straights, 4 curves, 1 bridge, 0 tunnels.
At height 1, heading east into C3 (ground 2). Fits: s l r

  8             ▲
  7
  6
  5
  4
  3
  2
  1       ╭──
  0 ──────╯░░
    ░░░░░░░░░
     S  A3 B3

The train sets off (@ is the engine, o a car).
  A3 straight  0  @.
  B3 straight  1  o@

NOT YET: the track ends before the summit.

>>> undo 5
Took up 2 pieces.

          A     B     C     D     E

 1        7     6     6     7     9

 2        4     4     3     5     7
     0
 3  S──>  0     1     2     3     6

 4        3     6     7    ▲8     7

 5        6     7     7     7     6

In stock: 4 straights, 4 curves, 1 bridge, 0 tunnels.
At height 0, heading east into A3 (ground 0). Fits: s l r b+1

>>> EXIT
>>> hint
