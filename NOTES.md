# Notes

## Open questions about the spec
None.

## Rules that must always hold
1. I'm hidden exactly when the whole unbroken run of letters through me, across or down, is in the
   word list.
2. I'm never caught while I'm in a word, or where nobody is looking. Anywhere else I am.
3. A proofreader grows suspicious only if the word that he reads differs from the one that he
   himself last read on that cell.
4. Every safe cell next to me is marked, and a mark never lies.
5. Every street that I'm given can be won, without making anyone suspicious.
6. A push moves one loose consonant by one cell. No letter is ever lost, and fixed ones never move.
7. I can wear only A and the vowels that I've freed, and I can't leave a vowel behind.
8. Taking back a move or a restart gives me exactly the street that I had before it. One `w` is one
   move, however many turns it took.
9. On a terminal of at least 38 by 8, I can read every word of the help and the ending.
10. The seed on the screen builds that same city again from the same words, even in a later version.
11. A game that I stop and carry on, however often, answers every later key just as if I'd never
    stopped, down to the ending's tally.
12. However a kept game is stopped, its file carries on from the last change that I saw or a later
    one, unless the screen said "Not saved".
13. Saving never overwrites another game, or a file that isn't a saved game.
14. `w` leaves the street just as that many single waits would, and never gets me caught or makes
    anyone suspicious.
15. If it tells me how to carry on, that file holds the game that I just left. So the question on
    quitting only calls the game saved if its file still holds it, and `y` makes sure again. If that
    fails, I'm back on the street with "Not saved". Where the question says that the game will be
    lost, `y` quits without saying how to carry on, as Ctrl-C and the ending do.
16. In 16 colors, every mark is black or white, and nothing but a wall is drawn on its own color. A
    color and its bright form count as one.

## Other rules
### Streets
- A gap isn't a word that a proofreader saw. Seeing `C T` and later `CAT` doesn't make him
  suspicious. Seeing `CAT`, then the gap, then `COT` does.
- Letters don't block his view. At a corner, a wall blocks it if it's the cell nearest to the
  straight line between them, in one of the columns (or for a steep line, rows) on the way.
- He takes a turn to turn around, which he does at the end of his beat, at a letter, or at her.
- No proofreader can see the cell that she starts on, unless suspicion or a pushed letter changes
  his rounds.
- A consonant can only be pushed onto empty pavement, and only one at a time. She may push one onto
  a beat to block it, even if that lets her by without hiding.
- A street that she could cross in 200 turns without hiding or blocking a beat isn't used.
- A caged vowel isn't part of any word.
- She starts each street as A, and the vowels are freed in the order E, I, O, U.
- A move that can't be made takes no turn, and leaves the street as it was. A move that gets her
  caught is allowed.

### Taking back
- Moves and restarts are taken back latest first, as far as the start of this street. A `w` that's
  refused isn't a move, and a finished street can't be reopened.
- Taking a move back also takes back the turn and any suspicion, but a capture stays in the final
  tally. A capture that comes back isn't counted again.
- A restart doesn't ask, and at turn 0 it does nothing.
- Ctrl-H is Backspace, since some terminals send it that way.

### The screen
- An open gate is always marked as safe, even if it's watched.
- Light doesn't show on a cell with a color of its own, such as a cage or the open gate. Without
  color, it shows only on bare pavement, and not on a beat, a gap or a hint.
- Below the map, a mark names the word that would hide her, and any that a suspicious proofreader
  saw there before. A row of marks leaves out its words if it wouldn't fit. Five marks without words
  take 38 columns, and the map needs a terminal of 8 rows to show the cells above and below her.
- The top row leaves out the street's title if it wouldn't fit. Any row of text that's still too
  long ends in an ellipsis.
- The help and the ending wrap between words, at 76 columns at most. They open at their top, and
  scroll a row at a time, stopping at each end. The bottom row says what Enter does, and which ways
  there's more. "Not saved" or "Saved in" goes below that.
- Only the help that a carried-on game opens with says "carry on". Any other says "play".
- The ending's advice adds "and the same --words" if the game began with a user's list, however it
  was carried on.

### Saving
- A change is anything that's saved, which includes the hints and why a move was refused.
- If a kept game's file has gone, the next save makes it again. If it's a symbolic link, the game is
  kept in the file that it leads to.
- A save fails while something else has changed or replaced the file, and gives that as the reason
  even if the disk fails too. `s` tries a failed save again on every page, and is the only key that
  moves a game. It tries the game's own file first, and moves it if that fails for any reason. If
  the new file fails too, it's removed, and the game stays with its own file and gives that one's
  reason. After a first `s` that fails, each change tries again to make a file, or uses the one that
  `s` made if only its last sync failed.

### Word lists
- In the help's count of a user's list, "used" is the different playable words, and "left out" is
  every nonempty entry that isn't playable, repeats included. Only the ASCII comma separates words.
- A word list that can't be read or used ends the program with exit code 2. So does one that
  begins with a UTF-16 byte-order mark, whatever follows, and the message says to save it as UTF-8.
- With a saved game, a `--words` that can't be read is refused too. One that's accepted doesn't
  change the help's count.
