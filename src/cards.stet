// The pages of text that take the place of the street: how to play, and the ending.
import extra/tui { Run, Style }
import ./game { Game, Tally }
import ./marks { Mark }
import ./street_view
import ./words { Vowel, WordList }

fn plain(text: Str) -> Run { Run { text } }

fn bold(text: Str) -> Run { Run { text, style: Style { bold: true } } }

// Shows something as it looks on the street.
fn sample(text: Str, style: Style) -> Run {
  background = if style.background is :usual { street_view.night } else { style.background }
  Run { text, style: Style { ..style, background } }
}

fn sample_mark(mark: Mark) -> Run {
  sample(" {street_view.symbol(mark)} ", street_view.mark_style(mark))
}

pub fn how_to_play(list: WordList, is_users_list: Bool) -> List<List<Run>> {
  var lines: List<List<Run>> = [[bold("A   V O W E L   A T   L A R G E")], []]
  if is_users_list { lines += list_report(list) }
  lines + rules()
}

fn list_report(list: WordList) -> List<List<Run>> {
  [
    [plain("Your list: {list.all.size} used, {list.left_out} left out.")],
    [plain("A word needs two or more letters, all A to Z, and exactly one vowel.")],
    [],
  ]
}

fn rules() -> List<List<Run>> {
  her = sample("(A)", street_view.her_style)
  [
    [plain("Vowels are banned from the city. You're A, going in to free the other four.")],
    [],
    [plain(" C "), her, plain(" T   Complete a word, across or down, and nobody will notice you.")],
    [
      plain(" C "),
      sample(" _ ", street_view.gap_style),
      plain(" T   The whole unbroken run of letters has to be in the word list."),
    ],
    [
      plain("   "),
      sample(" ¶>", street_view.proofreader_style),
      plain("     A proofreader. Don't end a move in his light outside a word."),
    ],
    [
      plain("   "),
      sample("?¶?", street_view.staring_style),
      plain("     If a word isn't the one that he last saw there, he stops to"),
    ],
    [plain("           look all around, and from then on he sees further.")],
    [
      plain("   "),
      sample("[T]", street_view.loose_style),
      plain("     A loose consonant. Walk into it to push it."),
    ],
    [
      plain("   "),
      sample("|E|", street_view.goal_style),
      plain("     A caged vowel. Reach it, and it's another disguise."),
    ],
    [],
    [plain("The cells next to you are marked with what a step there would lead to:")],
    [
      sample_mark(:unseen),
      plain(" unseen   "),
      sample_mark(:hidden([])),
      plain(" hidden   "),
      sample_mark(:suspicious([], [])),
      plain(" hidden, but he'll be suspicious   "),
      sample_mark(:caught),
      plain(" caught"),
    ],
    [],
    [plain("arrows or h j k l   move                 z   take a move back, or a restart")],
    [plain("space               wait a turn          r   restart the street")],
    [plain("a e i o u           change disguise      ?   show this page")],
    [plain("p                   pencil in hints      q   quit")],
    [],
    [bold("Press Enter to play.")],
  ]
}

pub fn ending(game: Game) -> List<List<Run>> {
  tally = game.tally
  [
    [plain("Th  c ty w k s t  f nd  t c n sp  k  g  n.")],
    [bold("The city wakes to find it can speak again.")],
    [],
    Vowel.all.flat_map(vowel => [sample("({vowel.text()})", street_view.her_style), plain(" ")]),
    [],
    [plain("All five vowels are at large, after {tally.turns.with_noun("turn", "turns")}.")],
    [
      plain(
        "You were caught {times(tally.catches)}, and raised suspicion {times(tally.suspicions)}."
      ),
    ],
    [plain("The editor's verdict: "), bold(verdict(tally))],
    [],
    [plain("For this city again, use --seed {game.seed}. Press Enter to leave.")],
  ]
}

fn times(count: Int) -> Text { count.with_noun("time", "times") }

fn verdict(tally: Tally) -> Str {
  match tally.catches + tally.suspicions {
    0 => "clean copy."
    1..=5 => "a few small corrections."
    6..=15 => "needs another draft."
    else => "more red ink than black."
  }
}
