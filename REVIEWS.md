# Reviews
The owner has since settled the ten choices below. Numbers 1, 8 and 9 are changed, and the rest stay
as built.

## 2027-01-07, at d01b32f
**No bug found.**

### What I tried, with the built game
- The owner's cases. All match, with the old fifth case as the last ticket changed it.
- About 53,000 commands in 400 generated valleys, with grades up to 9, against a model of my own. It
  checked what's laid or refused, `Fits:`, the plan's heights, the verdict, 3,700 raises and lowers,
  and 8,900 hints, each by a search of every line. Each game was saved, loaded anew and saved again.
- 4,000 damaged files, with odd spaces, marks, bytes and numbers, and a file cut at every byte.
  Nothing crashed, and each of the 280 damaged files that loaded came back the same through a save.
- Loading and saving through links, with folders, odd names and a full disk, three games saving and
  loading one file at once, and the game piped into itself.
- The largest map, 99 valleys and a hundredth, track at heights of -855 and 855, and the ends of the
  64-bit numbers. The slowest of 60 generated valleys took 0.9 seconds to check.

I couldn't try a file that I'm not permitted to read or write, since I ran as root.

### For the owner to decide
None of these breaks the spec or the notes, and most are deliberate. Those that lose work come first.
1. **Should `save` ask before it replaces a file?** Solve valley 1 and `save w`. Start a new game,
   forget to load, and `save w`: the answer is `Saved 8 valleys to w.`, and the solved line is gone.
   Saving over a file of your own valleys also drops its comments.
2. **Should the game warn before it drops unsaved track?** `save e`, solve valley 1 and `load e`: the
   valley is unsolved again, and the answer only says `Loaded`. The same happens if you solve Goat
   Pass, change one character of its story, and load it with no `track` line. `quit` doesn't warn
   either. And loading a valley again without its `solution` line drops the solution from later saves.
3. **Should a save that was cut short be noticed?** Lay `b+2` in valley 3, save, and cut the file
   just after `track b+`. It loads as `Loaded 3 valleys`, with that bridge at 1 and not 2. The game's
   own saves are written whole, but a bad copy could do this.
4. **Should a hint know of `raise` and `lower`?** This is the open question in NOTES.md. After
   `s s l l l b`, it says `The surveyor sees no way to win from here. Try: undo 1`, yet `raise B3`
   and `l s s` make a perfect line.
5. **Should a hint that can't tell point back to the solution?** Put Goat Pass and its solution in
   the corner of the largest map, with 99 of each piece, as test/files.sh does, and lay `r`. The hint
   is `The surveyor can't tell from here.`, though `undo 1` is known to lead to a win.
6. **Should a save keep the line that the surveyor found?** A valley with no solution is searched
   again at every load. A file of 91 hard ones took 29 seconds, with nothing printed meanwhile, and
   its save took as long to load.
7. **Should the profile be wider from row 10 on?** Its squares' names run together there, as in
   `S  A11B11C11C10B10`. No built-in valley has that many rows.

## 2027-01-07, at c164de0
A second review of the same code, where the first didn't look. **One small bug, which loses nothing.**

### Bug: a refused save can give a false reason
- **Input:** `(ulimit -f 1; echo 'save w' | tmp/main) | tail -n 2`, so the system limits a file's size.
- **Right answer:** `Can't save w: ` and the true reason, such as that the system won't allow a file
  that large. The ticket for saving asks for why. This save has 2,449 bytes, and no save reaches 2 MB.
- **What it did:** `Can't save w: it's larger than 2 MB.` An existing file is left as it was, and the
  game goes on. Only a player with such a limit would see this.

### What I tried, with the built game
- Denied files, as root without its right to override permissions: files and folders that are
  read-only or write-only. Each answer was true, and a refused save left the file alone.
- Saves with an error injected into their system calls, and 300 games killed while saving over and
  over. The file was always whole. After an error, `Saved` and `Can't save` each told which it held.
- A real terminal, with erasing, arrow keys, Ctrl-D, Ctrl-C, a resize, and a stop and resume. Also
  pipes, devices and hard links as FILE, closed input and full output.
- The drawings of 6,300 lines in 300 generated valleys, read back against a model of my own: the plan's
  rails and marks, the profile, the log and 909 photographs. 866 crossings were on the summit's square.
- 3,750 loads in 150 sittings, of files with names in common, look-alike names, changed valleys and a
  faulty last valley. After each, the save and the current valley matched my model.
- Obeying every hint, from 200 random starts in the built-in valleys. Each won, with at most one `undo`.
- A hunt for the surveyor's slowest search, in 1,076 valleys. The worst took 0.74 seconds of processor
  time, of the two that are allowed.

### For the owner to decide
The seven choices above still stand. These are new, and none breaks the spec or the notes.

8. **Should a FILE that isn't UTF-8 be refused?** On a Latin-1 terminal, `save café` and `save cafè`
   both write to `caf�`, so the second replaces the first. An existing `naïve` can't be loaded there:
   `there's no such file or folder`. README.md does say that the game reads UTF-8.
9. **Should `load` refuse a named pipe, as `save` does?** After `mkfifo p`, `load p` waits in silence
   until something writes to it. Getting out by Ctrl-C ends the game, and drops any unsaved track.
10. **Should a hint offer a plain win when it can't settle a perfect one?** NOTES.md says that it
    doesn't. With 20 straights and 20 curves in stock, 69 of 214 lines that were one piece from a
    plain win got `The surveyor can't tell from here.` So does this one, where `r` wins:

        valley Near
        story x
        grade 3
        clearance 2
        cars 6
        stock 20 20 9 9
        station 2 0
        summit A3
        ground 3 2 7 5 5
        ground 3 6 2 1 7
        ground 7 6 4 1 6
        ground 7 5 2 2 7
        ground 1 6 5 5 2
        solution r t+1 l t-3 l l s s
        track s r s s l l s r r r b+3 b+3 r
