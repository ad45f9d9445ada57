# Over Its Own Tail

This is a track-laying puzzle for the terminal. In each of eight cramped valleys, the summit is too
high to reach head on. You get a height map, a train and a stock of straights, curves, bridges and
tunnels, and you lay them one after another from the station to the summit. To win, your line needs
a loop where the engine passes above its own tail. You can also load valleys of your own, and save
your work.

## Playing
Build the game and start it:

    stet build
    tmp/main

The game reads and prints whole lines, in UTF-8, so a pipe can play too. This command solves the
first valley, with two straights, three left curves, a rising bridge, a left curve and two
straights:

    echo 's s l l l b+1 l s s' | tmp/main

The game prints a plan and a side profile, and then runs the train. Its output ends with the engine
`@` on the bridge, right above the last of its cars `o`:

              A     B     C     D     E

     1        7     6     6     7     9
                     4     3
     2        4     o─────o     5     7
         0     0    ║5/1  │2
     3  S───────────@─────o     3     6
                    │6     7     8
     4        3     ╰───────────▲     7

     5        6     7     7     7     6

    SOLVED, with a perfect line: the engine passes above its own last car.
    Type next for the next valley.

An empty square shows the height of its ground. The height of track is written above it, to the
right, and a crossing has both heights.

These are the pieces and commands that you can type:

| Type | To |
|-|-|
| `s`, `l`, `r` | lay a straight, or a curve to the train's left or right, on the ground |
| `b`, `b+1`, `b-2` | lay a straight bridge, above the ground: level, rising or falling |
| `t`, `t+1`, `t-2` | lay a straight tunnel, below the ground |
| `undo`, `undo 3`, `clear` | take up track, which goes back to the stock |
| `raise SQUARE`, `lower SQUARE` | move the bridge or tunnel on a square up or down by 1, as in `raise C2` |
| `plan`, `profile` | see the line from above, or from the side |
| `run` | see both and run the train, which also happens when you reach the summit |
| `hint` | learn the next piece, or how many to take up |
| `valleys`, `valley 3`, `next` | list the valleys, or go to another |
| `load FILE` | add the valleys in a file, with their track |
| `save FILE` | write every valley and its track to a file |
| `help`, `quit` | see this list, or stop |

Each piece fills one square, and may rise or fall from the one before by the valley's grade at most.
Track crosses track at a right angle, never on a curve, and with the valley's clearance.

You win when the line reaches the summit, and the engine passes above any of its cars on the way.
Passing below them doesn't count. The engine and each car are one piece long, so a train with 4 cars
needs a loop of at most 4 pieces. If the loop is exactly that long, the engine is above the last
car, and the line is perfect.

`raise` and `lower` leave every other piece where it is, and work on a finished line too. If the
square has two bridges or tunnels, they move the one laid later. They're refused if the line would
then break a rule: the slope on either side, the ground, or a crossing's clearance. Hints don't
suggest them.

## Your own valleys
A file of valleys is UTF-8 text of up to 2 MB (2,097,152 bytes). It holds one or more valleys with
different names, each with these lines in this order. Blank lines and those that start with `#` are
skipped.

    valley Goat Pass
    story Mind the goats.
    grade 1
    clearance 3
    cars 4
    stock 4 5 1 0
    station 2 0
    summit D2
    ground 1 2 2 5
    ground 0 0 1 5
    ground 1 3 3 4
    solution s s l l l b+1 l s l s
    track s s

| Line | Holds |
|-|-|
| `valley`, `story` | 1 to 200 characters, none a control character |
| `grade` | the most that a piece may rise or fall, from 1 to 9 |
| `clearance`, `cars` | a number from 1 to 99 |
| `stock` | straights, curves, bridges and tunnels, each from 0 to 99 |
| `station` | its row, counting from 1, and its height, from 0 to 99 |
| `summit` | its square |
| `ground` | a row of heights from 0 to 99, north first: a rectangle of up to 26 columns by 99 rows |
| `solution` | optional: a perfect line, in pieces as you'd type them |
| `track` | optional: the pieces laid so far |

`load` lists new valleys last, up to 99 in all, and goes to the file's first unsolved valley, or
else its first. A name that's already listed keeps its number, and takes the file's valley and
track. Its old track stays only if the file has no `track` line and the lines down to the ground
are unchanged.

A file is loaded whole or not at all. A mistake of form is refused with its line number, and what's
allowed there. After that, the first faulty valley is named, with the first of these that applies:
- It has a built-in valley's name, and differs from it in its lines down to the ground.
- It can be climbed head on: its climb is at most the grade times the summit's distance from the
  station, in columns plus rows.
- Its solution isn't a perfect line.
- It has no solution, and the surveyor finds that it has no perfect line, or can't tell.
- Its track breaks a rule.

## Saving
`save` writes every listed valley in the same form, with any solution and always a `track` line.
Load that file in a new game to carry on. If it can't save, it leaves the file as it was.

If the file exists, and this game has neither loaded nor saved it, `save` leaves it alone and warns
you. Any later save to that name replaces it. A refused load doesn't count, and names go as typed,
so `w` and `./w` are two. There's no warning if something else changes a file after this game has
loaded it, saved it or warned of it.

For both `load` and `save`, FILE is the rest of the line, so it may have spaces. The name is refused
if it isn't UTF-8, or has the character � (U+FFFD). It may name a link to an ordinary file, but not
a pipe or a device.

## The surveyor
The surveyor searches for ways to finish a line. It gets 1,000,000,000 steps of work for each hint,
and as many for each loaded valley that it checks. Trying a piece, or running the train over one,
costs 30 steps, and one more for each piece in the line. It counts steps and not time, so the same
input always gets the same answer. The slowest search that we measured took 0.9 seconds.

If the steps run out, a hint says `The surveyor can't tell from here.`, and a valley needs a
`solution` line to be loaded. That never happens in the built-in valleys. While your track follows
a valley's solution, the hint is its next piece.

## What's proved, and what's only tested
`stet prove` proves the game's claims for every valley and every line. These are the main ones:
- Track never climbs or falls faster than the grade, always crosses with the required clearance, and
  never uses more pieces than the stock has. It's one unbroken line from the station.
- Laying, taking up, raising and lowering do just what you ask. A piece is refused only if it would
  break a rule, and a refused piece, `raise`, `lower` or `load` changes nothing.
- A line is rated solved just when it wins, and perfect just when it's perfect.
- A piece that the surveyor advises keeps a win in reach. An `undo` that it advises takes up no more
  than is needed to win by laying pieces.
- Any valley that a load adds or changes has a perfect line, and can't be climbed head on.
- `save` asks the system to replace a file only under a name that this game has already answered
  with `Loaded`, `Saved` or the warning.

The reading of what you type, the words and drawings that you're shown, and the form of a file are
only tested. So is the code that hands your track to the surveyor. Only tests show that `load` and
`save` use the file that you named, that a save loads again as the same game, and that a refused
save leaves the file alone. They also show that each built-in valley has a perfect line, can't be
climbed head on and never exhausts the surveyor. No proof rules out a crash or a slow answer.

`stet test --scripts` runs the tests. They compare random play with a plain model of the rules, and
replay the whole games that are written out in test/cases.
