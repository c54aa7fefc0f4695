# Reviews

## 2027-01-07, at 510b39e
One small bug was found, and none in the rules, in `w`, in taking back or in saving.

### Bugs
1. **Backspace does nothing on a terminal that sends it as Ctrl-H.**
   - Input: a terminal whose Backspace key sends the byte 0x08, with `stty erase ^H` and
     `TERM=vt220`, whose terminfo entry says so. Run `tmp/main --seed 11`, and press Enter, `w` and
     Backspace. Pressing Ctrl-H on any terminal shows the same.
   - Right answer: turn 0. README.md and TICKET.md say that Backspace takes a move back, as `z` does.
   - What it did: it stayed at turn 10, with no message. `z` and the byte 0x7f both work.

### For the owner to decide
Each of these was seen, worst first.
1. **Should Ctrl-C ask, as `q` does?** It ends a game that isn't kept at once, and the game is lost.
2. **Should `s` offer a new file when the game's own has been taken?** Overwrite g.save while it's
   being kept, and the game says "Not saved", as NOTES.md has it. No key can then save the game, and
   the screen doesn't say that moving that file away would.
3. **Should `y` look at the file again?** With `--seed 11 --save g.save`, press Enter, two waits and
   `q`. Delete g.save while the question is open, and press `y`. It prints "To carry on, use --save
   g.save", and that command starts a new city. A file that's deleted before `q` is made again.
4. **Should a save from a newer build be called damaged?** The build from before `w` (8d7f43a) says
   that a good save from this one "has been cut short or changed", so a player might delete it.
5. **Should the name in "To carry on" be quoted?** For `--save 'my game.save'` it prints
   `--save my game.save`, which is refused if it's pasted into a shell.
6. **Should a list on standard input work?** `cat mine.txt | tmp/main --words /dev/stdin` exits with
   1 and "can't use the terminal: the path or the operation is invalid". `<(cat mine.txt)` works.

### What was tried
All of this was in the built program, on a pseudo-terminal.
- **Whole games.** Seeds 0 to 23 were won, with random detours and restarts that were then taken
  back. 1,920 presses of `w` were checked against the marks and single waits, 2,311 moves against
  their marks, 425 kills against the screen that carried on, and each ending against its tally.
- **Keys and screens.** The same keys one by one and in a burst, on the help, a street and the
  question on quitting. Pasted text, control keys, bad UTF-8, and sizes from 0 by 0 to 500 by 200.
- **Saves.** Files that were cut, deleted, moved or replaced while in use, and their folders too.
  Chains of links, hard links, odd and 255-byte names, two games after one name, a folder, pipe or
  link under the name that `s` wants, five signals during saves, and a save from before `w`.
- **Lists and seeds.** One word, two-letter words, long words, accents, quotes, repeats, an empty
  file and 972,405 words. Negative seeds, and the largest and smallest.
- **Not tried:** a full disk, and files without permission, since the review ran as root.

### What's called proved
All 82 claims still held with these slips made in a scratch copy, so README.md can only call these
parts tested. The tests were run on the three that are marked, and caught each one.
- A refused move (caught), a refused `w` (caught) or `r` at turn 0 forgets the earlier restarts.
- A save leaves out her moves on this street.
- A save is synced before it's written (caught), takes no lock, or overwrites the file unchecked
  when the game hasn't changed.
- The symbols `+` and `x` are swapped.

## 2027-01-07, at 6bde593
A second review of the same code, which looked where the first didn't. No new bug was found.
Backspace sent as Ctrl-H is still ignored.

### For the owner to decide
Each of these was seen, worst first. None of them loses a game.
1. **Should the ending mention `--words`?** Win `--seed 3` with the list `cat hat pan`, and it says
   "For this city again, use --seed 3." That alone gives another city, with JAZZ where HAT was.
   README.md says that the same words are needed, but the screen doesn't.
2. **Should a disk error that has passed leave a warning?** In a kept game, have one sync fail, as
   with `strace -f -o /dev/null -e inject=fsync:error=ENOSPC:when=3`. Wait eight turns and quit.
   Above "To carry on" it prints "A file failed to close as it was dropped, so its last writes may
   be lost. To handle that, call Disk.close." Nothing was lost: the game carries on at turn 8.
3. **Should the marks have more contrast in 16 colors?** With `TERM=xterm` or `TERM=linux`, `x` is
   sent as bright red on red and `+` as bright green on green, so they differ mostly by hue. The
   light's `·` is yellow on the same yellow, and only its background shows.
4. **Should `s` save from the help?** The help lists "s save the game", but in a game that isn't
   kept, `s` there writes nothing and says nothing. README.md only promises it on a street and at
   the question on quitting.

### What was tried
- **The rules and the screen, against a separate model.** It has the patrols, stares, memories and
  pushes. Twelve kept games were won in the built program, with three lists, two of them chosen to
  make words change often. After each of 46,902 keys, the marks, light, gaps, letters and
  proofreaders matched. That took in 11,416 moves that raised suspicion, and 593 captures.
- **Cities.** A scratch copy printed the 6,000 streets of seeds 100 to 1099. In the model each was
  won without suspicion, and had a safe start and no beats that cross.
- **Hints.** In 20 cities, each of the 1,596 on the screen named a push that the solution makes, or
  a vowel that then completes a word.
- **A failing disk.** A limit on file size, and injected errors for a full disk, a failed sync or
  rename, denied access and no locks. Also slow syncs. Each failure was reported, the last good save
  carried on, and no stray file was left.
- **The terminal.** In tmux: Ctrl-Z, then a resize, `bg`, `fg`, `kill` and a second game on the same
  file. Also closing the terminal, its modes after four ways of ending, other codes for the arrows
  and Enter, six other settings of TERM, NO_COLOR, and the question on quitting at 38 by 8.
- **A long street.** At turn 29,982 of street 6 in a kept game, `z` took 9 ms, in under 5 MB.
- **Lists and options.** CRLF, two files joined with their byte-order marks, Hunspell's flags, a
  word of 100,001 letters, and empty, repeated and mistaken options.
- **Not tried:** a disk that's really full, and a user who really lacks permission.
