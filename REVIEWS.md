# Reviews

## 2027-01-07, at d01b32f
**No bug found.**

### What I tried, with the built game
- The owner's cases. All match, with the old fifth case as the last ticket changed it.
- About 53,000 commands in 400 generated valleys, with grades up to 9, against a model of my own. It
  checked what's laid or refused, `Fits:`, the plan's heights, the verdict, 3,700 raises and lowers,
  and 8,900 hints, each by a search of every line. Each game was saved, loaded anew and saved again.
- 4,000 damaged files, with odd spaces, marks, bytes and numbers, and a file cut at every byte.
  Nothing crashed, and each of the 280 damaged files that loaded came back the same through a save.
- Loading and saving through links, with folders, odd names and a full disk, three games saving and
  loading one file at once, and the game piped into itself.
- The largest map, 99 valleys and a hundredth, track at heights of -855 and 855, and the ends of the
  64-bit numbers. The slowest of 60 generated valleys took 0.9 seconds to check.

I couldn't try a file that I'm not permitted to read or write, since I ran as root.

### For the owner to decide
None of these breaks the spec or the notes, and most are deliberate. Those that lose work come first.
1. **Should `save` ask before it replaces a file?** Solve valley 1 and `save w`. Start a new game,
   forget to load, and `save w`: the answer is `Saved 8 valleys to w.`, and the solved line is gone.
   Saving over a file of your own valleys also drops its comments.
2. **Should the game warn before it drops unsaved track?** `save e`, solve valley 1 and `load e`: the
   valley is unsolved again, and the answer only says `Loaded`. The same happens if you solve Goat
   Pass, change one character of its story, and load it with no `track` line. `quit` doesn't warn
   either. And loading a valley again without its `solution` line drops the solution from later saves.
3. **Should a save that was cut short be noticed?** Lay `b+2` in valley 3, save, and cut the file
   just after `track b+`. It loads as `Loaded 3 valleys`, with that bridge at 1 and not 2. The game's
   own saves are written whole, but a bad copy could do this.
4. **Should a hint know of `raise` and `lower`?** This is the open question in NOTES.md. After
   `s s l l l b`, it says `The surveyor sees no way to win from here. Try: undo 1`, yet `raise B3`
   and `l s s` make a perfect line.
5. **Should a hint that can't tell point back to the solution?** Put Goat Pass and its solution in
   the corner of the largest map, with 99 of each piece, as test/files.sh does, and lay `r`. The hint
   is `The surveyor can't tell from here.`, though `undo 1` is known to lead to a win.
6. **Should a save keep the line that the surveyor found?** A valley with no solution is searched
   again at every load. A file of 91 hard ones took 29 seconds, with nothing printed meanwhile, and
   its save took as long to load.
7. **Should the profile be wider from row 10 on?** Its squares' names run together there, as in
   `S  A11B11C11C10B10`. No built-in valley has that many rows.
