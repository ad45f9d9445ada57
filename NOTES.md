# Notes

## Open questions
- **Must the engine pass above the very last car?** The spec's first line says "its own last car", but its rule asks only for a loop that's "short enough for the train to occupy both levels at once". The program follows the rule: passing above any of its own cars wins. Passing above the last one is called a perfect line, and every valley has one. Requiring it would refuse 7 of the 97 winning lines in Shepherd's Wall and 32 of the 44 in Ore Road, and none elsewhere.
- **Does the limit hold downhill?** The spec only speaks of climbing. Trains come back down, so it holds both ways. Letting straights and curves fall freely would add 8 winning lines in Ore Road, and none elsewhere.

## Rules that must always hold
1. Track never climbs or falls faster than the valley's limit.
2. Wherever track crosses track, there's at least the required clearance between them.
3. I never use more pieces of a kind than the stock has, and I get back what I take up.
4. My track is one unbroken line from the station, inside the valley, with bridges above the ground, tunnels below it and all else on it.
5. A piece that breaks no rule is never refused, and a refused piece changes nothing.
6. I win just when the line reaches the summit and the engine passes above its own train, which is then on both levels at once.
7. Every valley can be won, and none by heading straight for the summit.
8. What I'm told and shown is what the rules use, and "Fits:" lists every legal move and no other.
9. A hint never leads me away from a win, and never has me take up more than I must for one.

## Other rules
- A piece's height is taken at the middle of its square, where tracks cross. The first piece's grade is measured from the station.
- An engine that passes *under* its own train doesn't win.
- The line ends at the first straight or curve on the summit's square. A bridge over that square or a tunnel under it goes on, and the last piece may cross it.
- Stock may be left over. A tunnel may go below height 0.
- A line of several pieces is laid up to the first that's refused. A line with a typo lays nothing, and a blank line shows the plan, and runs the train if the line is at the summit.
- Commands ignore case, and pieces can be spelled out, as in `left` or `bridge+2`. `b+` and `b1` mean `b+1`. `u`, `map`, `?` and `valley` alone mean `undo`, `plan`, `help` and `valleys`, and `q` and `exit` mean `quit`.
- `undo N` with fewer than N pieces laid takes up all of them, and says how many. A number too large for 64 bits is a typo.
- A hint aims for a perfect line if one can still be had from the track as it is, and otherwise for any win.
- When track passes over or under the summit, the plan marks it with ▲ above and to the left, or on the track's own row if a crossing's heights are in the way.
- The plan's squares widen if a crossing's heights need more than five characters. No valley in the atlas has such a crossing.
- All valleys are open from the start. Each keeps its track during a sitting, and counts as solved for as long as that track wins. Nothing is saved.
- The game exits with 0 on `quit` or at the end of its input, won or not, and with 1 if its input can't be read.
