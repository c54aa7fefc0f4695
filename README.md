# A Vowel at Large

A turn-based stealth game for the terminal. Vowels are banned from the city, and you're the letter
A, going in to free the other four. The proofreaders overlook you whenever you complete a word,
across or down, with the consonants beside you.

    ▒▒▒▒▒▒▒▒▒▒▒▒▒▒▒▒▒▒▒▒▒▒▒▒▒▒▒▒▒▒▒▒▒▒▒▒▒▒▒▒▒▒
    ▒▒▒    C  *  T  ·  ·  ·           D    ▒▒▒
    ▒▒▒    + (A) x ╌╌╌╌╌╌╌╌╌<¶ ╌╌╌    _ |O|▒▒▒
    ▒▒▒       +  ·  ·  · [S] ·        G    ▒▒▒
    ▒▒▒▒▒▒▒▒▒▒▒▒▒▒▒▒▒▒▒▒▒▒▒▒▒▒▒▒▒▒▒▒▒▒▒▒▒▒▒▒▒▒

There are six streets, built afresh for each game around a chain of hiding places. Four have a
caged vowel, which becomes another disguise.

## Running it
It's best on a terminal of at least 80 by 24. On a smaller one the street scrolls, and so do the
help and the ending, by the up and down arrows or `k` and `j`.

    stet build
    tmp/main
    tmp/main --seed 11

The seed is at the top of the screen, and builds the same city again from the same words, in any
order. To hide in your own words in place of the game's:

    echo cat hat bed pin dog cot sun > mine.txt
    tmp/main --words mine.txt

Any list in UTF-8 with whitespace or commas between its words will do, even a whole dictionary. The
game uses those that have two or more of the letters A to Z and nothing else, of which exactly one
is a vowel, and the help says how many it used and left out. Y is a consonant. At least one word has
to have an A. The game's own words have three to five letters.

## Playing
| Key | |
|-|-|
| arrows, or `h` `j` `k` `l` | step, or push a loose consonant such as `[S]` |
| space or `.` | wait a turn |
| `w` | wait until something changes |
| `a` `e` `i` `o` `u` | change disguise, which takes a turn |
| `r` | restart the street |
| `z` or Backspace | take back a move or a restart |
| `p` | pencil in hints: `o` to hide there as O, `:T:` to push a `[T]` there |
| `s` | save the game, and keep it from then on |
| `?`, `q` | help, quit |

A capital does the same as its small letter.

You move, the proofreaders (`¶`) look, and then they walk. End a move in their light outside a word
and you're caught. The whole unbroken run of letters has to be in the list, so `XCAT` hides nobody.
A `_` is a gap that one of your disguises would fill.

Each proofreader remembers the last word that he saw you complete on each cell. If he finds a
different one there, he stops to look all around for four turns, and sees one cell further for the
rest of the street.

The cells next to you are marked `+` if you'd be unseen there, `*` if you'd be hidden, `?` if you'd
be hidden but raise suspicion, and `x` if you'd be caught.

`w` waits for you until one of the five marks in the row `← ↑ ↓ → wait` changes its symbol, appears
or goes, or for ten turns if none does. Each turn counts as an ordinary wait, but `z` takes them all
back at once. It never gets you caught or suspected: if `wait` is marked `x` or `?`, it takes no
turn and says so. Space still waits there.

## Saving
    tmp/main --save my.save

This keeps a new game in my.save, or carries on with the one that's there. Without `--save`, nothing
is written until you press `s`, on a street or at the question on quitting. That keeps the game in
the current folder, under the first free name of `vowel-SEED.save`, `vowel-SEED-2.save` and so on.

Once a game is kept, each change is saved before it's shown, so you can stop at any moment. It
carries on just as you left it, with all that you could take back. The file has its own copy of the
words, so you can move it, or delete your list. You can repeat `--seed` and `--words`, as long as
they give the game's own seed and playable words.

If a save fails, the game goes on and the last good save stays whole. The bottom row says "Not
saved" and why, and each later change, or `s`, tries again. If `s` can't use the game's own file, it
moves the game to the first free name, and leaves the old file alone. Quitting only tells you how to
carry on once it has made sure that the file holds your game.

At the start, a file that isn't a saved game, is damaged, can't be read, written or made, or is
being kept by another running game is refused with exit code 2, and left as it was.

## Limits
- Ctrl-C ends the program without asking, so a game that isn't kept is lost.
- "To carry on" gives the name without quotes, so add them if your shell needs them.
- A list can't come from standard input.

## What's proved
These are rules of the game behind the screen. Which key makes which move is only tested, and so is
all that's drawn, including each mark's symbol. That the game never crashes isn't proved.

- **Hiding.** You're hidden exactly when the entire run of letters through you, across or down, is
  in the list. With a word each way, a proofreader reads the one across.
- **Sight.** He sees exactly the cells ahead of him or level with him, less than four and a half
  cells away, with no wall on the line to them. Each suspicion adds a cell, and while he stares he
  sees behind him too. He never sees through a straight wall that runs right across the way.
- **Capture.** A move that doesn't take you through the gate gets you caught exactly when it ends
  outside a word, on a cell that a proofreader could see before you moved.
- **Suspicion.** Until the street ends, a proofreader grows suspicious exactly when he sees you in a
  word that differs from the one that he last saw on that cell. He remembers only what he has seen,
  and forgets nothing.
- **Moves.** Every step, push, disguise and wait that the rules allow is accepted, and no other. It
  takes one turn, and leaves you on the cell and in the disguise that you asked for. A refused move
  leaves the street as it was.
- **Waiting.** `w` waits exactly when one wait wouldn't get you caught or suspected. It stops as soon
  as one of the five marks appears, goes or becomes another kind, or else after ten turns. It leaves
  the street just as that many single waits would, and never gets you caught or suspected.
- **Letters.** A push moves one loose consonant by one cell onto empty pavement, and a cage that you
  reach is opened. Nothing else on the board ever changes, so no consonant is lost or made.
- **Vowels.** On a street, you can only wear A or a vowel that's free, you free one only by reaching
  its cage, and the gate is locked exactly while one is caged. Carrying them to the next street is
  only tested.
- **Taking back.** Until you leave by the gate, taking back a move, a whole `w` or a restart
  gives you exactly the street that you had before it, however far back you go, and leaves the tally
  as it is. That a refused key, or `r` at turn 0, loses nothing that you could take back is only
  tested.
- **Seeds.** A game's six streets are the ones that its seed builds from its words. Choosing that
  seed is only tested, and so is that the order of the words doesn't matter.
- **Marks.** Each step, wait and disguise has a mark exactly when it can be made. The mark says what
  that move would do, which word would hide you, and which word a suspicious proofreader saw there
  before. The open gate counts as safe even in his light.
- **Carrying on.** Your progress, put back into the same city, gives exactly the game that you had,
  with its tally and all that you could take back. Whatever is put in a save reads back unchanged.
  Putting your progress, seed, words and hints in the save, and making the game from them again, are
  only tested.

## What's checked as it runs
Each street is checked as it's built, by playing a way through it. It's proved that this check
passes exactly when every move is accepted, you're never caught, nobody grows suspicious and you
escape. It's also proved that each street begins, and restarts, just as it was when it was checked.

That streets can be built at all is only tested. If a word list won't allow it, the game says so
before it starts. With only long words, that can depend on the seed, so it tries up to five fresh
ones. A seed that you give is never swapped, and its refusal names it.

A save only replaces a file that has just been compared with the game's last save. The order of the
steps is proved: the ones that compare, lock and sync all succeed before the new file gets its name,
and a save that found the name free asks the system to replace nothing. If `s` fails to move a game,
the new file is only removed after the same comparison. That those steps do their jobs, and that
every save goes through them, is only tested. A change that another program makes in the instant
after the comparison can be missed.

## What's only tested
- **Saving.** Games are stopped at random and compared, screen by screen, with ones that never stop.
  Saves meet kills, power cuts and failing disks, and other games that start or save at the same
  time. A save is cut at every length, and has each byte changed to every other. With 50,000 words,
  a saved key is timed against a tenth of a second. Two saves from before there was a `w` are opened
  and compared with the games that they held.
- **Quitting, and moving a game with `s`.** Files are deleted, overwritten and replaced, folders
  removed and disks filled, between keys and while the question on quitting is open. The file that
  the game names has to hold it, and no other may change.
- **The marks on the screen.** On real streets, in crowded made-up ones and on terminals down to 38
  by 8, every mark on the map and below it is compared with what its key then does, and no other
  cell may have one, even with hints on.
- **The light on the screen** is compared with what the proofreaders see, cell by cell. It doesn't
  show on a cell with a color of its own, such as a cage or the open gate. Without color, it shows
  only on bare pavement.
- **16 colors.** Each character on the map, in its marks, the help and the ending is compared with
  the background that the game gives it, and each mark has to be black or white.
- **The help and the ending** are scrolled through on terminals down to 38 by 8, and compared word
  for word with what a huge one shows. The ending's advice is followed, and has to give the same
  first street.
- **Old seeds.** Four seeds and lists are compared with the cities that they have always built.
- Patrols, when and for how long a proofreader stares, that each street has its cage and a safe
  start, reading a word list, why a move was refused, that a new street has nothing to take back,
  adding up the tally, the verdict and the rest of the screen.
