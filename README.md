# Over Its Own Tail

A track-laying puzzle for the terminal. In each of eight cramped valleys, the summit is too high to
reach head on. You get a height map, a train and a stock of straights, curves, bridges and tunnels.
Lay them one after another from the station to the summit, with a loop where the engine passes
above its own tail. The game prints a plan and a side profile, and then runs the train to check.

    stet build
    tmp/main

It reads and prints whole lines, in UTF-8, so a pipe can play too. This solves the first valley:

    echo 's s l l l b+1 l s s' | tmp/main

Its output ends with the engine `@` on the bridge, right above the last of its cars `o`:

              A     B     C     D     E

     1        7     6     6     7     9
                     4     3
     2        4     o─────o     5     7
         0     0    ║5/1  │2
     3  S───────────@─────o     3     6
                    │6     7     8
     4        3     ╰───────────▲     7

     5        6     7     7     7     6

    SOLVED, with a perfect line: the engine passes above its own last car.
    Type next for the next valley.

An empty square shows the height of its ground. The height of track is written above it, to the
right, and a crossing has both heights.

## Playing
| Type | To |
|-|-|
| `s`, `l`, `r` | lay a straight, or a curve to the train's left or right, on the ground |
| `b`, `b+1`, `b-2` | lay a straight bridge, above the ground: level, rising or falling |
| `t`, `t+1`, `t-2` | lay a straight tunnel, below the ground |
| `undo`, `undo 3`, `clear` | take up track, which goes back to the stock |
| `plan`, `profile` | see the line from above, or from the side |
| `run` | see both and run the train, which also happens when you reach the summit |
| `hint` | learn the next piece, or how many to take up |
| `valleys`, `valley 3`, `next` | list the valleys, or go to another |
| `help`, `quit` | see this list, or stop |

Each piece fills one square, and its height may differ from the one before by the valley's limit at
most. Track crosses track at a right angle, never on a curve, and with the valley's clearance. The
engine and each car are one piece long, so a train with 4 cars can pass above itself on a loop of
at most 4 pieces. If the loop is exactly that long, the engine is above the last car, and the line
is perfect.

## What's proved, and what's tested
Proved, for any valley and any track that's laid in it:
- Track never climbs or falls faster than the limit.
- Pieces that share a square cross at a right angle, with at least the required clearance.
- The pieces used never exceed the stock.
- The pieces in stock are exactly those that aren't in the line.
- The track is one unbroken line from the station, inside the valley, with bridges above the
  ground, tunnels below it and all else on it. It goes no further once it's on the summit.
- A move lays the piece that it names: a left curve turns left on the map, and a bridge or a tunnel
  rises by just what was asked.
- A piece is refused only if it would break one of those rules. A refused piece leaves the track as
  it was, and taking up removes just the last pieces.
- The moves that fit are all those that the rules allow next, and no others.
- The train's run is judged a win just when the line reaches the summit, and passes above itself
  after a loop of no more pieces than the train has cars.
- What the engine meets at a crossing is worked out truly: which car, or how long the loop is, and
  how far above or below the car is.
- A hint's piece is legal and keeps a win in reach, and a perfect line if one can still be had. A
  hint's `undo` takes up the fewest pieces that allow any win. A hint says that the line wins, or
  that the valley can't be won, just when that's so.
- Nothing that you type changes a valley's rules, or the track in another valley.
- Once a line has been read, its pieces are laid in order up to the first that breaks a rule,
  `undo` and `clear` take up just what was asked, and any other command or a typo leaves the track
  alone. Only `valley` and `next` take you to another valley, and no command but `quit` ends the
  game.
- A valley is rated solved just when its line wins, and perfect just when the engine passes
  above the last car.

The proofs cover the height map, the stock, the compass, the station's place and the summit test
too. They are about calls that return, so they don't rule out a crash or a slow hint. They stop at
values: reading what you type, choosing what to show, and turning it into words and drawings are
only tested.

Only tested:
- The reading of commands, and what each one prints, including the list of valleys and the farewell.
- That what you're told is true. Random play in every valley compares the status with its `Fits:`,
  the refusals, the log, the photograph and the verdict with a plain model, which shares no code
  with the game. The briefing is checked on generated numbers.
- That the plan and the profile show the true heights and track. They're read back for a sample of
  the lines in every valley, again with the valleys raised by 60, in generated valleys at any
  height, and on the largest map.
- That every valley has a perfect line and can't be climbed head on, and that its rules, stock and
  ground haven't changed.
- That the built program answers promptly, and survives long or damaged input (test/play.sh).

Checked at run time: the limits on a valley's numbers, that its station and summit are on the map,
and any index or arithmetic that the compiler couldn't prove safe.
