#!/bin/sh
# Plays the built game, $PROGRAM, in an empty folder.
set -eu

expect_text() {
  grep -qF -- "$1" out || { echo "expected '$1', but the output ends: $(tail -n 5 out)"; exit 1; }
}

# A player waits for each answer before typing the next line, so no answer may be held back. This
# one does whatever the surveyor says, after a first piece of its own in each valley. In valley 4,
# that piece leaves a win, but not a perfect one.
mkfifo typed printed
timeout 60 "$PROGRAM" < typed > printed &
exec 3> typed 4< printed
printf 'b+1\nhint\n' >&3
verdicts=
while read -r line <&4; do
  case $line in
    'The surveyor would lay: '* | 'The surveyor sees no way'*) printf '%s\nhint\n' "${line##*: }" >&3 ;;
    'SOLVED, with a perfect line'*) verdicts=${verdicts}P ;;
    'SOLVED:'*) verdicts=${verdicts}s ;;
    'The surveyor has nothing to add'*) printf 'next\nl\nhint\n' >&3 ;;
    'Every valley has its railway'*) break ;;
    "There's no valley"* | 'The surveyor finds'*) echo "stuck: $line"; exit 1 ;;
  esac
done
echo quit >&3
cat <&4 > out
wait $!
[ "$verdicts" = PPPsPPPP ] || { echo "expected the verdicts PPPsPPPP, but got $verdicts"; exit 1; }

# A line of a million pieces.
yes s | head -n 1000000 | tr '\n' ' ' | "$PROGRAM" > out
expect_text 'Laid 4 of 1,000,000 pieces'

# A long sitting.
yes 's s l
undo 3' | head -n 20000 | "$PROGRAM" | tail -n 3 > out
expect_text 'At height 0, heading east into A3'

# Bytes that aren't text are only a typo.
printf 's \377\000\033\nvalleys\n' | "$PROGRAM" > out
expect_text "I don't understand"
expect_text "8. Eagle's Stair"

# Input that can't be read isn't the end of the input.
status=0
"$PROGRAM" < . > /dev/null 2> out || status=$?
[ "$status" = 1 ] || { echo "expected the exit code 1, but got $status"; exit 1; }
expect_text "over-its-own-tail: \"standard input\": it's a folder"
