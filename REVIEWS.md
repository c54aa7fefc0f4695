# Reviews

## 2027-01-07, at 510b39e
One small bug was found, and none in the rules, in `w`, in taking back or in saving.

### Bugs
1. **Backspace does nothing on a terminal that sends it as Ctrl-H.**
   - Input: a terminal whose Backspace key sends the byte 0x08, with `stty erase ^H` and
     `TERM=vt220`, whose terminfo entry says so. Run `tmp/main --seed 11`, and press Enter, `w` and
     Backspace. Pressing Ctrl-H on any terminal shows the same.
   - Right answer: turn 0. README.md and TICKET.md say that Backspace takes a move back, as `z` does.
   - What it did: it stayed at turn 10, with no message. `z` and the byte 0x7f both work.

### For the owner to decide
Each of these was seen, worst first.
1. **Should Ctrl-C ask, as `q` does?** It ends a game that isn't kept at once, and the game is lost.
2. **Should `s` offer a new file when the game's own has been taken?** Overwrite g.save while it's
   being kept, and the game says "Not saved", as NOTES.md has it. No key can then save the game, and
   the screen doesn't say that moving that file away would.
3. **Should `y` look at the file again?** With `--seed 11 --save g.save`, press Enter, two waits and
   `q`. Delete g.save while the question is open, and press `y`. It prints "To carry on, use --save
   g.save", and that command starts a new city. A file that's deleted before `q` is made again.
4. **Should a save from a newer build be called damaged?** The build from before `w` (8d7f43a) says
   that a good save from this one "has been cut short or changed", so a player might delete it.
5. **Should the name in "To carry on" be quoted?** For `--save 'my game.save'` it prints
   `--save my game.save`, which is refused if it's pasted into a shell.
6. **Should a list on standard input work?** `cat mine.txt | tmp/main --words /dev/stdin` exits with
   1 and "can't use the terminal: the path or the operation is invalid". `<(cat mine.txt)` works.

### What was tried
All of this was in the built program, on a pseudo-terminal.
- **Whole games.** Seeds 0 to 23 were won, with random detours and restarts that were then taken
  back. 1,920 presses of `w` were checked against the marks and single waits, 2,311 moves against
  their marks, 425 kills against the screen that carried on, and each ending against its tally.
- **Keys and screens.** The same keys one by one and in a burst, on the help, a street and the
  question on quitting. Pasted text, control keys, bad UTF-8, and sizes from 0 by 0 to 500 by 200.
- **Saves.** Files that were cut, deleted, moved or replaced while in use, and their folders too.
  Chains of links, hard links, odd and 255-byte names, two games after one name, a folder, pipe or
  link under the name that `s` wants, five signals during saves, and a save from before `w`.
- **Lists and seeds.** One word, two-letter words, long words, accents, quotes, repeats, an empty
  file and 972,405 words. Negative seeds, and the largest and smallest.
- **Not tried:** a full disk, and files without permission, since the review ran as root.

### What's called proved
All 82 claims still held with these slips made in a scratch copy, so README.md can only call these
parts tested. The tests were run on the three that are marked, and caught each one.
- A refused move (caught), a refused `w` (caught) or `r` at turn 0 forgets the earlier restarts.
- A save leaves out her moves on this street.
- A save is synced before it's written (caught), takes no lock, or overwrites the file unchecked
  when the game hasn't changed.
- The symbols `+` and `x` are swapped.
