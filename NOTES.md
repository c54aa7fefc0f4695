# Notes

## Open questions about the spec
None.

## Rules that must always hold
1. I'm hidden exactly when the whole unbroken run of letters through me, across or down, is in the
   word list.
2. I'm never caught while I'm in a word, or where nobody is looking. Anywhere else I am.
3. A proofreader grows suspicious only if the word that he reads differs from the one that he
   himself last read on that cell.
4. Every safe cell next to me is marked, and a mark never lies.
5. Every street that I'm given can be won, without making anyone suspicious.
6. A push moves one loose consonant by one cell. No letter is ever lost, and fixed ones never move.
7. I can wear only A and the vowels that I've freed, and I can't leave a vowel behind.
8. Taking back a move or a restart gives me exactly the street that I had before it. One `w` is one
   move, however many turns it took.
9. On a terminal of at least 38 by 8, I can read every word of the help and the ending.
10. The seed on the screen builds that same city again, and every seed and list that played before,
    with no comma in the list, builds the city that it did. The one exception is a file that begins
    with a UTF-16 byte-order mark, which is always refused.
11. A game that I stop and carry on, however often, answers every later key just as if I'd never
    stopped, down to the ending's tally.
12. However a kept game is stopped, its file carries on from the last change that I saw or a later
    one, unless the screen said "Not saved".
13. Saving never overwrites another game, or a file that isn't a saved game.
14. `w` never gets me caught, and never makes anyone suspicious.
15. `w` leaves the street just as that many single waits would.
16. If it tells me how to carry on, that file holds the game that I just left.
17. In 16 colors, no mark or letter is drawn on its own color.

## Other rules
- Suspicion never catches her in a word. It only makes that proofreader more watchful.
- A gap isn't a word that he saw. Seeing `C T` and later `CAT` doesn't make him suspicious. Seeing
  `CAT`, then the gap, then `COT` does.
- A user's list replaces the game's.
- She may block a beat by pushing a letter onto it, even if that lets her by without hiding.
- In 16 colors, every mark is black or white, and nothing but a wall is drawn on its own color. A
  color and its bright form count as one.
- Without color, light shows only on bare pavement, and not on a beat, a gap or a hint.
- If she completes a word both ways, a proofreader reads and remembers the one across.
- A proofreader sees a half circle with a radius of four cells, ahead and to both sides. Walls
  block his view, and letters don't. At a corner, a wall blocks it if it's the cell nearest to the
  straight line between them, in one of the columns (or for a steep line, rows) on the way.
- He takes a turn to turn around, which he does at the end of his beat, at a letter, or at her.
- No proofreader can see the cell that she starts on, unless suspicion or a pushed letter changes
  his rounds.
- Reaching the gate is an escape, even if it's watched, so an open gate is always marked as safe.
- A caged vowel isn't part of any word.
- A consonant can only be pushed onto empty pavement, and only one at a time.
- A move that can't be made takes no turn. A move that gets her caught is allowed.
- `w` doesn't stop for a mark whose words change while its symbol stays the same.
- Ctrl-H is Backspace, since some terminals send it that way.
- A `w` that's refused isn't a move, so `z` then takes back the move before it.
- She starts each street as A, and the vowels are freed in the order E, I, O, U.
- Taking a move back also takes back the turn and any suspicion, but a capture stays in the final
  tally. A finished street can't be reopened.
- A restart doesn't ask, and at turn 0 it does nothing. Moves and restarts are taken back latest
  first, as far as the start of this street. A capture that comes back isn't counted again.
- A street that she could cross in 200 turns without hiding or blocking a beat isn't used.
- A row of marks below the map leaves out its words if it wouldn't fit. Five marks without words
  take 38 columns, and the map needs a terminal of 8 rows to show the cells above and below her.
- The top row leaves out the street's title if it wouldn't fit. Any row of text that's still too
  long ends in an ellipsis.
- The help and the ending wrap between words, at 76 columns at most. They open at their top, and
  scroll a row at a time, stopping at each end. The bottom row says what Enter does, and which ways
  there's more. "Not saved" or "Saved in" goes below that, and `s` tries a failed save again there.
- The ending's advice adds "and the same --words" if the game began with a user's list, however it
  was carried on.
- Quitting asks first. It only says that the game is saved if the file still holds it, and `y` then
  makes sure again. If that fails, it goes back to the street with "Not saved". Where the question
  says that the game will be lost, `y` quits. That, and Ctrl-C, don't print how to carry on.
- A change is anything that's saved, which includes the hints and why a move was refused.
- Only the help that a carried-on game opens with says "carry on". Later it says "play", as ever.
- If the first `s` fails, each later change tries again to make a new file.
- If a kept game's file has gone, the next save makes it again. If anything else has changed or
  replaced it, it's left alone, and the game is "Not saved" until that's put back or moved away, or
  `s` moves the game. That change is given as the reason, even if the disk fails too.
- Wherever `s` saves, it tries the game's own file first. If that fails for any reason, it moves the
  game to the first free name. A new file that fails isn't left behind, and the game then stays with
  its own file and gives that one's reason. No other key moves a game.
- A FILE that can't be written is refused, as one that can't be read is. If FILE is a symbolic link,
  the game is kept in the file that it leads to.
- With a saved game, a `--words` that can't be read is refused. One that's accepted doesn't change
  the help's count.
- In the help's count of a user's list, "used" is the different playable words, and "left out" is
  every nonempty entry that isn't playable, repeats included. Only the ASCII comma separates words.
- A word list that can't be read or used ends the program with exit code 2. So does one that
  begins with a UTF-16 byte-order mark, whatever follows, and the message says to save it as UTF-8.
