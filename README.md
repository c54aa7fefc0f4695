# A Vowel at Large

This is a turn-based stealth game for the terminal. Vowels are banned from the city, and you're the
letter A, going in to free the other four. The proofreaders overlook you whenever you complete a
word, across or down, with the consonants beside you.

There are six streets, built afresh for each game around a chain of hiding places. Four have a
caged vowel, which becomes another disguise.

## Running it
Build the game with Stet, and start it:

    stet build
    tmp/main --seed 11

Press Enter to close the help, and type `kllljklllljljkllljljkklllll`. The top of the screen then
looks like this. You're the `(A)`, standing in the light of a proofreader who only sees FLAG.

                  Preface Lane   street 1 of 6   turn 27   seed 11
    ▒▒▒▒▒▒▒▒▒▒▒▒▒▒▒▒▒▒▒▒▒▒▒▒▒▒▒▒▒▒▒▒▒▒▒▒▒▒▒▒▒▒▒▒▒▒▒▒▒▒▒▒▒▒▒▒▒▒▒▒▒▒▒▒▒▒▒▒▒▒▒▒▒▒▒
    ▒▒▒                                                 ·  F ╌╌╌╌╌╌<¶ ╌╌╌╌╌╌▒▒▒
    ▒▒▒                                                 ·  L  ·  ·  ·       ▒▒▒
    ▒▒▒       W  _  L  T  Z                             x (A) x  ·  ·    OUT▒▒▒
    ▒▒▒                      W  _  F  T                    G  ·  ·  ·       ▒▒▒
    ▒▒▒                                  W  _  R  P           ·  ·  ·       ▒▒▒
    ▒▒▒▒▒▒▒▒▒▒▒▒▒▒▒▒▒▒▒▒▒▒▒▒▒▒▒▒▒▒▒▒▒▒▒▒▒▒▒▒▒▒▒▒▒▒▒▒▒▒▒▒▒▒▒▒▒▒▒▒▒▒▒▒▒▒▒▒▒▒▒▒▒▒▒

Press space four times to let him pass, and `l` five times to reach the gate.

It's best on a terminal of at least 80 by 24. On a smaller one the street scrolls, and so do the
help and the ending, by the up and down arrows or `k` and `j`.

Without `--seed`, you get a new city. Its seed is at the top of the screen, and builds the same city
again from the same words, in any order. You can also hide in your own words in place of the game's:

    echo cat hat bed pin dog cot sun > mine.txt
    tmp/main --words mine.txt

Any list in UTF-8 with whitespace or commas between its words will do, even a whole dictionary. The
game uses those that have two or more of the letters A to Z and nothing else, of which exactly one
is a vowel, and the help says how many it used and left out. Y is a consonant. At least one word has
to have an A. The game's own words have three to five letters.

If a list won't allow the streets to be built, the game says so before it starts. With only long
words, that can depend on the seed, so it tries up to five fresh ones. A seed that you give is never
swapped, and its refusal names it.

## Playing
| Key | What it does |
|-|-|
| arrows, or `h` `j` `k` `l` | step, or push a loose consonant such as `[S]` |
| space or `.` | wait a turn |
| `w` | wait until something changes |
| `a` `e` `i` `o` `u` | change disguise, which takes a turn |
| `r` | restart the street |
| `z` or Backspace | take back a move or a restart |
| `p` | pencil in hints: `o` to hide there as O, `:T:` to push a `[T]` there |
| `s` | save the game, and keep it from then on |
| `?` | show or close the help |
| `q` | quit, after a question |
| Enter | close the help, go on from the gate to the next street, or leave the ending |
| Escape | close the help, or the question on quitting |

A capital does the same as its small letter.

You move, the proofreaders (`¶`) look, and then they walk. End a move in their light outside a word
and you're caught. The whole unbroken run of letters has to be in the list, so `XCAT` hides nobody.
A `_` is a gap that one of your disguises would fill.

Each proofreader remembers the last word that he saw you complete on each cell. If he finds a
different one there, he stops to look all around for four turns, and sees one cell further for the
rest of the street.

The cells next to you are marked `+` if you'd be unseen there, `*` if you'd be hidden, `?` if you'd
be hidden but raise suspicion, and `x` if you'd be caught.

`w` waits for you until one of the five marks in the row `← ↑ ↓ → wait` changes its symbol, appears
or goes, or for ten turns if none does. Each turn counts as an ordinary wait, but `z` takes them all
back at once. It never gets you caught or suspected: if `wait` is marked `x` or `?`, it takes no
turn and says so. Space still waits there.

## Saving
    tmp/main --save my.save

This keeps a new game in my.save, or carries on with the one that's there. Without `--save`, nothing
is written until you press `s`, on a street or at the question on quitting. That keeps the game in
the current folder, under the first free name of `vowel-SEED.save`, `vowel-SEED-2.save` and so on.

Once a game is kept, each change is saved before it's shown, so you can stop at any moment. It
carries on just as you left it, with all that you could take back. The file has its own copy of the
words, so you can move it, or delete your list. You can repeat `--seed` and `--words`, as long as
they give the game's own seed and playable words.

If a save fails, the game goes on and the last good save stays whole. The bottom row says "Not
saved" and why, and each later change, or `s`, tries again. If `s` can't use the game's own file, it
moves the game to the first free name, and leaves the old file alone. Quitting only tells you how to
carry on once it has made sure that the file holds your game.

At the start, a file that isn't a saved game, is damaged, can't be read, written or made, or is
being kept by another running game is refused with exit code 2, and left as it was.

## Limits
- Ctrl-C ends the program without asking, so a game that isn't kept is lost.
- "To carry on" gives the name without quotes, so add them if your shell needs them.
- A list can't come from standard input.

## What's proved
`stet prove` proves these rules of the game behind the screen, for every street and every move. That
the game never crashes isn't proved.

- **Hiding.** You're hidden exactly when the entire run of letters through you, across or down, is
  in the list. With a word each way, a proofreader reads the one across.
- **Sight.** He sees exactly the cells ahead of him or level with him, less than four and a half
  cells away, with no wall on the line to them. Each suspicion adds a cell, and while he stares he
  sees behind him too.
- **Capture.** Unless you go through the gate, you're caught exactly when you end a move outside a
  word, on a cell that a proofreader could see before you moved.
- **Suspicion.** Until the street ends, he grows suspicious exactly when he sees you in a word that
  differs from the one that he last saw on that cell. He forgets nothing.
- **Moves.** Every move that the rules allow is accepted, and no other, and it does just what you
  asked. No consonant is lost or made, you only wear A or a vowel that's free, and the gate is
  locked exactly while one is caged.
- **Marks and `w`.** Each move has a mark exactly when it can be made, and the mark says what it
  would do. `w` waits whenever one wait is safe, until one of the five marks changes or ten turns
  have passed. It's the same as that many single waits, and never gets you caught or suspected.
- **Taking back.** Until you leave by the gate, taking back a move, a whole `w` or a restart gives
  you exactly the street that you had before it, however far back you go.
- **Streets.** A game's streets are the ones that its seed builds from its words. That each can be
  won without suspicion is checked whenever it's built, by playing a way through it. The check is
  proved right, and a street begins and restarts just as it was checked.
- **Saves.** Whatever is put in a save reads back unchanged, and your progress, put back into the
  same city, gives exactly the game that you had. A save is locked and synced before it gets its
  name. A file is only replaced or removed after a comparison with the game's last save, though a
  change that another program makes in the instant after that can be missed.

## What's only tested
`stet test --scripts` tests the rest.

- **The keys and the screen** are only tested, including each mark's symbol. Marks are compared
  with what their keys then do, and the light with what the proofreaders see. The marks, the help and
  the ending are read on terminals down to 38 by 8, and in 16 colors at full size.
- **Saving and carrying on** are only tested as a whole: what goes into a save, making the game from
  it again, that every save takes the proved steps, and that those steps do their jobs. Games are
  stopped at random, and meet kills, power cuts, failing disks, changed files and other games.
  Damaged and older saves are opened, and with 50,000 words a saved key is timed against a tenth of
  a second.
- **Building a city** is only tested: reading a list in any order, choosing a seed, that streets can
  be built at all, and that each has its cage and a safe start. Four old seeds have to build the
  cities that they always have.
- **The other rules** are only tested too. They include patrols, stares, carrying vowels to the next
  street, why a move was refused, the tally and the verdict. Tests also show that a new street has
  nothing to take back, and that a refused key, or `r` at turn 0, loses nothing that you could.
