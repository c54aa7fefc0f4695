# A Vowel at Large

A turn-based stealth game for the terminal. Vowels are banned from the city, and you're the letter
A, going in to free the other four. The proofreaders overlook you whenever you complete a word,
across or down, with the consonants beside you.

    ▒▒▒▒▒▒▒▒▒▒▒▒▒▒▒▒▒▒▒▒▒▒▒▒▒▒▒▒▒▒▒▒▒▒▒▒▒▒▒▒▒▒
    ▒▒▒    C  *  T  ·  ·  ·           D    ▒▒▒
    ▒▒▒    + (A) x ╌╌╌╌╌╌╌╌╌<¶ ╌╌╌    _ |O|▒▒▒
    ▒▒▒       +  ·  ·  · [S] ·        G    ▒▒▒
    ▒▒▒▒▒▒▒▒▒▒▒▒▒▒▒▒▒▒▒▒▒▒▒▒▒▒▒▒▒▒▒▒▒▒▒▒▒▒▒▒▒▒

There are six streets, built afresh for each game around a chain of hiding places. Four have a
caged vowel, which becomes another disguise.

## Running it
It's best on a terminal of at least 80 by 24. On a smaller one the street scrolls.

    stet build
    tmp/main
    tmp/main --seed 11

The seed is at the top of the screen, and builds the same city again from the same words. To hide
in your own words in place of the game's:

    echo cat hat bed pin dog cot sun > mine.txt
    tmp/main --words mine.txt

Any list with whitespace between its words will do, even a whole dictionary. The game uses those
that have two or more of the letters A to Z, of which exactly one is a vowel. Y is a consonant. At
least one word has to have an A. The game's own words have three to five letters.

## Playing
| Key | |
|-|-|
| arrows, or `h` `j` `k` `l` | step, or push a loose consonant such as `[S]` |
| space or `.` | wait a turn |
| `a` `e` `i` `o` `u` | change disguise, which takes a turn |
| `z` or Backspace, `r` | take a move back, restart the street |
| `p` | pencil in the missing letters, as a hint |
| `?`, `q` | help, quit |

You move, the proofreaders (`¶`) look, and then they walk. End a move in their light outside a word
and you're caught. The whole unbroken run of letters has to be in the list, so `XCAT` hides nobody.
A `_` is a gap that one of your disguises would fill.

Each proofreader remembers the last word that he saw you complete on each cell. If he finds a
different one there, he stops to look all around for four turns, and sees one cell further for the
rest of the street.

The cells next to you are marked `+` if you'd be unseen there, `*` if you'd be hidden, `?` if you'd
be hidden but raise suspicion, and `x` if you'd be caught.

## What's proved
- You're hidden exactly when the entire run of letters through you, across or down, is in the list.
- A move that doesn't take you through the gate gets you caught exactly when a proofreader sees you
  and you aren't hidden. Which cells he sees is only tested.
- Until the street ends, a proofreader grows suspicious exactly when he sees you in a word that
  differs from the one that he last saw on that cell. He remembers only what he has seen, and
  forgets nothing.
- A move never loses or makes a consonant. Only a loose one moves, by one cell, when you push it.
- On a street, you can only wear A or a vowel that's free, you free one only by reaching its cage,
  and you can't leave while one is caged. Carrying them to the next street is only tested.

Each street is **checked as it's built**, by playing a way through it on which nobody grows
suspicious. That streets can be built at all is only tested, and if a word list won't allow it, the
game says so before it starts.

The marks come from trying each move by the real rules, and are **tested** against what the keys
then do. Also only tested: patrols, what suspicion does to a proofreader, reading a word list, undo,
the tally and the screen.
