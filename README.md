# Over Its Own Tail

A track-laying puzzle for the terminal. In each of eight cramped valleys, the summit is too high to
reach head on. You get a height map, a train and a stock of straights, curves, bridges and tunnels.
Lay them one after another from the station to the summit, with a loop where the engine passes
above its own tail. The game prints a plan and a side profile, and then runs the train to check.
You can load valleys of your own, and save your work.

    stet build
    tmp/main

It reads and prints whole lines, in UTF-8, so a pipe can play too. This solves the first valley:

    echo 's s l l l b+1 l s s' | tmp/main

Its output ends with the engine `@` on the bridge, right above the last of its cars `o`:

              A     B     C     D     E

     1        7     6     6     7     9
                     4     3
     2        4     o─────o     5     7
         0     0    ║5/1  │2
     3  S───────────@─────o     3     6
                    │6     7     8
     4        3     ╰───────────▲     7

     5        6     7     7     7     6

    SOLVED, with a perfect line: the engine passes above its own last car.
    Type next for the next valley.

An empty square shows the height of its ground. The height of track is written above it, to the
right, and a crossing has both heights.

## Playing
| Type | To |
|-|-|
| `s`, `l`, `r` | lay a straight, or a curve to the train's left or right, on the ground |
| `b`, `b+1`, `b-2` | lay a straight bridge, above the ground: level, rising or falling |
| `t`, `t+1`, `t-2` | lay a straight tunnel, below the ground |
| `undo`, `undo 3`, `clear` | take up track, which goes back to the stock |
| `raise SQUARE`, `lower SQUARE` | move the bridge or tunnel on a square up or down by 1, as in `raise C2` |
| `plan`, `profile` | see the line from above, or from the side |
| `run` | see both and run the train, which also happens when you reach the summit |
| `hint` | learn the next piece, or how many to take up |
| `valleys`, `valley 3`, `next` | list the valleys, or go to another |
| `load FILE` | add the valleys in a file, with their track |
| `save FILE` | write every valley and its track to a file |
| `help`, `quit` | see this list, or stop |

Each piece fills one square, and its height may differ from the one before by the valley's limit at
most. Track crosses track at a right angle, never on a curve, and with the valley's clearance. The
engine and each car are one piece long, so a train with 4 cars can pass above itself on a loop of
at most 4 pieces. If the loop is exactly that long, the engine is above the last car, and the line
is perfect.

`raise` and `lower` leave every other piece where it is, and work on a finished line too. If the
square has two bridges or tunnels, they move the one laid later. They're refused if the line would
then break a rule: the slope on either side, the ground, or a crossing's clearance. Hints don't
suggest them.

## Your own valleys, and saving
FILE is the rest of the line, so it may have spaces. It's refused if it isn't UTF-8, or has the
character � (U+FFFD), so such a file can't be loaded or saved until it's renamed. FILE may be a link
to an ordinary file, but not a pipe or a device.

A file is UTF-8 text of up to 2 MB. It holds one or more valleys with different names, each with
these lines in this order. Blank lines and those that start with `#` are skipped.

    valley Goat Pass
    story Mind the goats.
    grade 1
    clearance 3
    cars 4
    stock 4 5 1 0
    station 2 0
    summit D2
    ground 1 2 2 5
    ground 0 0 1 5
    ground 1 3 3 4
    solution s s l l l b+1 l s l s
    track s s

| Line | Holds |
|-|-|
| `valley`, `story` | 1 to 200 characters, none a control character |
| `grade` | the most that a piece may rise or fall, from 1 to 9 |
| `clearance`, `cars` | a number from 1 to 99 |
| `stock` | straights, curves, bridges and tunnels, each from 0 to 99 |
| `station` | its row, counting from 1, and its height, from 0 to 99 |
| `summit` | its square |
| `ground` | a row of heights from 0 to 99, north first: a rectangle of up to 26 columns by 99 rows |
| `solution` | optional: a perfect line, in pieces as you'd type them |
| `track` | optional: the pieces laid so far |

`load` lists new valleys last, up to 99 in all, and goes to the file's first unsolved valley, or
else its first. A name that's already listed keeps its number, and takes the file's valley and
track. Its old track stays only if the file has no `track` line and the lines down to the ground
are unchanged.

A file is loaded whole or not at all. A mistake of form is refused with its line number, and what's
allowed there. After that, the first faulty valley is named, with the first of these that applies:
- It has a built-in valley's name, and differs from it in its lines down to the ground.
- It can be climbed head on: its climb is at most the grade times the summit's distance from the
  station, in columns plus rows.
- Its solution isn't a perfect line.
- It has no solution, and the surveyor finds that it has no perfect line, or can't tell.
- Its track breaks a rule.

`save` writes every listed valley in the same form, with any solution and always a `track` line.
Load that file in a new game to carry on. If it can't save, it leaves the file as it was.

If the file exists, and this game has neither loaded nor saved it, `save` leaves it alone and warns
you. Any later save to that name replaces it. A refused load doesn't count, and names go as typed,
so `w` and `./w` are two. There's no warning if something else changes a file after this game has
loaded it, saved it or warned of it.

## The surveyor
The surveyor gets 1,000,000,000 steps of work for each hint, and as many for each valley that it
checks. Trying a piece, or running the train over one, costs 30 steps, and one more for each piece
in the line. It counts steps and not time, so the same input always gets the same answer. The
slowest search that we measured took 0.9 seconds.

If the steps run out, a hint says `The surveyor can't tell from here.`, and a valley needs a
`solution` line to be loaded. That never happens in the built-in valleys. While your track follows
a valley's solution, the hint is its next piece.

## What's proved, and what's tested
These are proved for any valley, and any track that's laid, loaded, raised or lowered in it.

The rules of track:
- Track never climbs or falls faster than the limit.
- Pieces that share a square cross at a right angle, with at least the required clearance.
- The pieces used never exceed the stock, and those in stock are exactly those not in the line.
- The track is one unbroken line from the station, inside the valley, with bridges above the
  ground, tunnels below it and all else on it. It goes no further once it's on the summit.

Commands:
- You get the piece that you ask for: a left curve turns left on the map, and a bridge or a tunnel
  rises by just what you said.
- Pieces are laid in order, up to the first that would break a rule of track. That piece changes
  nothing, and no piece is refused for any other reason.
- The moves that fit are all those that the rules allow next, and no others.
- `undo` and `clear` take up just what you ask.
- `raise` and `lower` move the square's bridge or tunnel, or the later of two, by just 1. The other
  pieces and the stock stay as they were. They're refused only if there's no such piece or the line
  would break a rule of track, and then nothing changes.
- Lowering a piece that you've just raised, or raising one that you've just lowered, is never
  refused, and gives back the line that you had.
- Apart from the commands above, only `load` changes your track. A typo changes nothing.
- Only `load` changes a valley's rules or solution, or the track in another valley.
- Only `valley`, `next` and `load` take you to another valley, and no command but `quit` ends the
  game.

Winning:
- A line wins just when it reaches the summit, and passes above itself after a loop of no more
  pieces than the train has cars.
- A valley is rated solved just when its line wins, and perfect just when it wins with the engine
  passing above the last car.
- What the engine meets at a crossing is worked out truly: which car, and how far above or below it
  is, or else how long the loop is.

Hints, however soon the surveyor's work runs out:
- A hint's piece is legal and keeps a win in reach, and a perfect line if one can still be had.
- A hint's `undo` takes up the fewest pieces that allow any win by laying more, though a `raise` or
  `lower` might save you some.
- A hint says that your line wins just when it does, and that the valley can't be won only when
  that's so.
- If the surveyor is given a solution that your track follows, the hint is its next piece.

Loading and saving:
- Any valley that a load adds or changes has a perfect line, and can't be climbed head on.
- Each listed name keeps its number, and a load changes nothing unless it answers `Loaded`.
- The check of a file's valley refuses one that differs from the built-in valley of its name. One
  that passes has just the track and solution that were read for it.
- That check finds that a valley has no perfect line, or can be climbed head on, only when that's so.
- Adding a file's valleys to the list leaves the other valleys and their track alone.
- The pieces that a save lists for a line are never refused in that valley, and lay the same line
  again.
- Only `save` asks the system to replace a file, and only if this game has already answered the
  name that you typed with `Loaded`, `Saved` or the warning. It may otherwise only create a new one.

The proofs don't rule out a crash or a slow hint. They don't cover reading what you type, which file
a name leads to, what's read from it or written to it, or the words and drawings that you're shown.
And for hints, loads and saves, they cover the steps above, but not all the code that joins those
steps.

Only tested:
- The reading of commands, and what each one prints, including the list of valleys and the farewell.
- That what you're told is true. Random play in every valley compares the status with its `Fits:`,
  the refusals, the log, the photograph and the verdict with a plain model, which shares no code
  with the game. The briefing is checked on generated numbers.
- What `raise` and `lower` answer, and the reason for a refusal. They're compared with that model on
  every square of a perfect line in each valley, and of generated lines that cross themselves.
- That the plan and the profile show the true heights and track. They're read back for a sample of
  the lines in every valley, again with the valleys raised by 60, in generated valleys at any
  height, and on the largest map.
- That every built-in valley has a perfect line and can't be climbed head on, and that its rules,
  stock and ground haven't changed.
- That `hint` gives the surveyor your track and your valley's solution.
- That the surveyor settles what it should. A test counts the steps of all the lines in each
  built-in valley, to show that no hint there can run out. How long the steps take was measured
  by hand.
- The form of a file and its limits, and the order of refusals.
- That a sound file is loaded, that the game then holds just its valleys and track beside those that
  you had, which old track stays, and where a load takes you.
- That a save loads in a new game as the same game, after generated play and at the largest size,
  and that a refused save leaves the file alone, wherever the disk fails.
- That the warning comes just when it should, and the next save goes ahead, in generated sittings,
  with two games saving at once, and when a file appears in the middle of a save.
- That `load` and `save` use the file of just the name that you typed, for generated names, that
  they refuse pipes and devices, and that their reasons are true.
- That the sample files here and in the help load just as they're shown.
- That the built program answers promptly, and survives long or damaged input (test/play.sh and
  test/files.sh).

Checked at run time: the limits on a valley's numbers, that its station and summit are on the map,
and any index or arithmetic that the compiler couldn't prove safe.
