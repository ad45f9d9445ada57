#!/bin/sh
# Loads and saves the largest files with the built game, $PROGRAM, in an empty folder.
set -eu

expect_text() {
  grep -qF -- "$1" out || { echo "expected '$1', but the output ends: $(tail -n 5 out)"; exit 1; }
}

# Prints $1 copies of Goat Pass, each in the corner of the largest map, with the longest name and
# story and the most stock. Each has $2 cars, and ends with the lines $3.
valleys() {
  awk -v count="$1" -v cars="$2" -v ending="$3" 'BEGIN {
    split("11 12 12 15,10 10 11 15,11 13 13 14", corner, ",")
    for (at = 0; at < 197; at++) words = words "🐐"
    for (at = 0; at < 22; at++) rest = rest " 12"
    for (number = 1; number <= count; number++) {
      printf "valley %s%03d\nstory %s...\ngrade 1\nclearance 3\ncars %d\n", words, number, words, cars
      print "stock 99 99 99 99\nstation 2 10\nsummit D2"
      for (row = 1; row <= 99; row++) print "ground " (row <= 3 ? corner[row] : "12 12 12 12") rest
      print ending
    }
  }'
}

# A full game, from a file of just 2 MB, is saved and then loaded and saved again.
long=$(yes s | head -n 96 | tr '\n' ' ')
valleys 91 4 "solution s s l l l b+1 l s l s\ntrack r $long" > full
yes '#' | head -c $((2097152 - $(wc -c < full))) > padding
cat padding >> full
mkdir games
printf 'load full\nrun\nsave games/first\n' | "$PROGRAM" > out
expect_text 'Loaded 91 valleys from full.'
printf 'load games/first\nsave %s/second\n' "$PWD" | "$PROGRAM" > out
expect_text "Saved 99 valleys to $PWD/second."
cmp games/first second

# Nothing ever opens the other end of this pipe.
mkfifo pipe
printf 'load pipe\nsave pipe\n' | timeout 20 "$PROGRAM" > out || echo 'The game hung.' >> out
expect_text "Can't load pipe: it isn't an ordinary file."
expect_text "Can't save pipe: it isn't an ordinary file."

# The system's limit on a file's size doesn't apply to the pipe that the game prints to.
echo old > kept
(ulimit -f 1; printf 'save new\nsave kept\nsave kept\n' | "$PROGRAM") | cat > out
expect_text "Can't save new: the system won't allow a file that large."
expect_text "Can't save kept: the system won't allow a file that large."
[ ! -e new ] && [ "$(cat kept)" = old ] || { echo 'a refused save changed a file'; exit 1; }

echo >> full
printf 'load full\nload /dev/zero\nsave games\n' | "$PROGRAM" > out
expect_text "Can't load full: it's larger than 2 MB."
expect_text "Can't load /dev/zero: it isn't an ordinary file."
expect_text "Can't save games: it's a folder."

# A track of a million pieces.
{ valleys 1 4 'solution s s l l l b+1 l s l s'; printf 'track '; yes s | head -n 1000000 | tr '\n' ' '; } > long
echo 'load long' | "$PROGRAM" > out
expect_text 'has track that fails at piece 4: it would rise by 4, and the limit is 1.'

# A bridge in a viaduct down the whole of the largest map, and a million squares to choose from.
viaduct=$(yes b | head -n 94 | tr '\n' ' ')
valleys 1 4 "solution s s l l l b+1 l s l s\ntrack r s s b+1 $viaduct" > viaduct
{ printf 'load viaduct\nraise A99\nraise A99\nlower A99\nraise '; yes A99 | head -n 1000000 | tr '\n' ' '; } | "$PROGRAM" > out
expect_text 'Raised the bridge on A99 to 14.'
expect_text "Can't raise A99: it would rise by 2, and the limit is 1."
expect_text 'Lowered the bridge on A99 to 13.'
expect_text 'Say which square, as in: raise C2'

# The surveyor gives up on searches that would never end. Each takes about a second, and the time
# allowed here leaves room for a busy machine.
valleys 1 5 '' > unsolved
printf 'load unsolved\nload second\nvalley 9\nhint\n' | timeout 20 "$PROGRAM" > out
expect_text "001 needs a solution: the surveyor can't tell."
expect_text "The surveyor can't tell from here."
