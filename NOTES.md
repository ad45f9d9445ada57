# Notes

## Rules that must always hold
The first four hold for all track, whether it was laid, loaded, raised or lowered.

1. Track never climbs or falls faster than the valley's limit.
2. Wherever track crosses track, there's at least the required clearance between them.
3. I never use more pieces of a kind than the stock has, and I get back what I take up.
4. My track is one unbroken line from the station, inside the valley, with bridges above the ground, tunnels below it and all else on it.
5. A piece that breaks no rule is never refused, and "Fits:" lists every such piece and no other.
6. A refused piece, `raise`, `lower`, `load` or `save` changes no track, no valley and no file.
7. `raise` and `lower` move only the piece that I name, and by just 1. Either one undoes the other.
8. I win just when the line reaches the summit and the engine passes above its own train, which is then on both levels at once.
9. Every valley I can play has a perfect line, and none can be won by heading straight for the summit.
10. What I'm told and shown is what the rules use, and any reason that I'm given is true.
11. A hint never leads me away from a win, and never has me take up more than I must for one, short of raising or lowering a piece. The surveyor never guesses: if its work runs out, it says that it can't tell, which never happens in a built-in valley.
12. What I save always loads in a new game, with the same valleys and track.
13. Without first warning me, `save` never replaces a file that this game hasn't loaded or saved.
14. `load` and `save` use only the file that I named. Both refuse a pipe or a device, and never wait on one.

## Other rules

### Track
- A piece's height is taken at the middle of its square, where tracks cross. The first piece's grade is measured from the station.
- The line ends at the first straight or curve on the summit's square. A bridge over that square or a tunnel under it goes on, and the last piece may cross it.
- Stock may be left over. A tunnel may go below height 0.
- `raise` and `lower` pass over a straight that crosses the bridge or tunnel, even one laid later. If the later of two bridges or tunnels can't move, the earlier isn't tried.
- A `raise` or `lower` that would break several rules is refused for the first of: the slope onto the piece, the ground, a crossing's clearance, and the slope onto the next piece.

### Typing
- A line of several pieces is laid up to the first that's refused. A line with a typo lays nothing, and a blank line shows the plan, and runs the train if the line is at the summit.
- Commands ignore case, and pieces can be spelled out, as in `left` or `bridge+2`. `b+` and `b1` mean `b+1`. `u`, `map`, `?` and `valley` alone mean `undo`, `plan`, `help` and `valleys`, and `q` and `exit` mean `quit`.
- A command with a word too many is a typo, and the answer names the first word that doesn't belong. `undo`, `raise` and `lower` say what they take instead. A command among pieces is itself the word that doesn't belong.
- `undo N` with fewer than N pieces laid takes up all of them, and says how many. A number too large for 64 bits is a typo.
- A square's row may have leading zeros, typed or in a file, so `b03` is B3.
- `load` or `save` with no FILE is a typo. FILE is taken from the folder that the game was started in, and `~` and quotes aren't special.

### Playing
- All valleys are open from the start. Each keeps its track during a sitting, and counts as solved for as long as that track wins. Nothing is saved or loaded unless I ask.
- A hint aims for a perfect line if one can still be had from the track as it is, and otherwise for any win. If the surveyor can't settle whether a perfect line is left, it can't tell, even if some other win is near.
- When track passes over or under the summit, the plan marks it with ▲ above and to the left, or on the track's own row if a crossing's heights are in the way.
- The plan's squares widen if a crossing's heights need more than five characters.
- The game exits with 0 on `quit` or at the end of its input, won or not, and with 1 if its input can't be read.

### Loading
- In a file, keywords and the summit's letter ignore case. Names are taken as written, so `Valley 1: Pigtail Knoll` names a new valley.
- Spaces around a file's line, CR LF and a byte-order mark are ignored. Numbers are plain digits, and a character is a Unicode code point.
- A station or a summit that's off the ground is a mistake of form on its own line, and so is a repeated name. A file that ends too soon is refused at the line after its last.
- A load that would make more than 99 valleys is refused after its form is checked, and before its valleys are.
- `track` with no pieces clears the track. `solution` with none, or with pieces beyond the summit, isn't a perfect line.
- A valley's solution is the one in the file that it was last loaded from, or none if that had none. A built-in valley has none until a file gives it one.

### Saving
- A save that's refused doesn't count as saving, or as the warning. The warning comes before a full disk or a read-only file is noticed.
- A link to an ordinary file gets the warning too. A save to a link that leads nowhere creates the file that it names.
- If a disk fails just after a save has replaced the file, and the new file reads back whole, the game says that it's saved. A power cut could then still bring back the old one.
