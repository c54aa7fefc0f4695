// The pages of text that take the place of the street: how to play, and the ending.
import extra/tui { Run, Style }
import ./game { Game, Tally }
import ./marks { Mark }
import ./prose { Paragraph, Phrase, word_by_word }
import ./street_view
import ./words { Vowel, WordList }

// `prompt` says what Enter does. It and each phrase have to fit a screen of 38 columns.
pub data Card { paragraphs: List<Paragraph>, prompt: Text }

const blank = Paragraph {}

fn plain(text: Str) -> Run { Run { text } }

fn bold(text: Str) -> Run { Run { text, style: Style { bold: true } } }

// Shows something as it looks on the street.
fn sample(text: Str, style: Style) -> Run {
  background = if style.background is :usual { street_view.night } else { style.background }
  Run { text, style: Style { ..style, background } }
}

fn sentence(text: Str) -> Paragraph { Paragraph { phrases: word_by_word(text) } }

// A row can end between these parts, but not inside one.
fn in_parts(parts: [Run]) -> Paragraph {
  Paragraph { phrases: parts.map(part => List.filled(1, part)) }
}

// Explains a cell of the street, which is shown between its two neighbors.
fn legend(left: Str, cell: Run, right: Str, text: Str) -> Paragraph {
  Paragraph { lead: [plain(" {left} "), cell, plain(" {right}   ")], phrases: word_by_word(text) }
}

fn mark_legend(mark: Mark, meaning: Str) -> Phrase {
  [sample(" {marks.symbol(mark)} ", street_view.mark_style(mark)), plain(" {meaning}   ")]
}

fn two_keys(left: Str, right: Str) -> Paragraph {
  in_parts([plain(left.pad_end(41)), plain(right)])
}

pub fn how_to_play(list: WordList, is_users_list: Bool, is_carried_on: Bool) -> Card {
  var paragraphs: List<Paragraph> = [in_parts([bold("A   V O W E L   A T   L A R G E")]), blank]
  if is_users_list { paragraphs += list_report(list) }
  prompt = if is_carried_on { "Press Enter to carry on." } else { "Press Enter to play." }
  Card { paragraphs: paragraphs + rules(), prompt }
}

fn list_report(list: WordList) -> List<Paragraph> {
  [
    sentence("Your list: {list.all.size} used, {list.left_out} left out."),
    sentence("A word needs two or more letters, all A to Z, and exactly one vowel."),
    blank,
  ]
}

fn rules() -> List<Paragraph> {
  her = sample("(A)", street_view.her_style)
  gap = sample(" _ ", street_view.gap_style)
  reader = sample(" ¶>", street_view.proofreader_style)
  staring = sample("?¶?", street_view.staring_style)
  loose = sample("[T]", street_view.loose_style)
  cage = sample("|E|", street_view.goal_style)
  [
    sentence("Vowels are banned from the city. You're A, going in to free the other four."),
    blank,
    legend("C", her, "T", "Complete a word, across or down, and nobody will notice you."),
    legend("C", gap, "T", "The whole unbroken run of letters has to be in the word list."),
    legend(" ", reader, " ", "A proofreader. Don't end a move in his light outside a word."),
    legend(
      " ",
      staring,
      " ",
      "If a word isn't the one that he last saw there, he stops to "
        + "look all around, and from then on he sees further.",
    ),
    legend(" ", loose, " ", "A loose consonant. Walk into it to push it."),
    legend(" ", cage, " ", "A caged vowel. Reach it, and it's another disguise."),
    blank,
    sentence("The cells next to you are marked with what a step there would lead to:"),
    Paragraph {
      phrases: [
        mark_legend(:unseen, "unseen"),
        mark_legend(:hidden([]), "hidden"),
        mark_legend(:suspicious([], []), "hidden, but he'll be suspicious"),
        mark_legend(:caught, "caught"),
      ],
    },
    blank,
    two_keys("arrows or h j k l   move", "z   take a move back, or a restart"),
    two_keys("space               wait a turn", "r   restart the street"),
    two_keys("a e i o u           change disguise", "?   show this page"),
    two_keys("p                   pencil in hints", "q   quit"),
    two_keys("s                   save the game", "w   wait until something changes"),
  ]
}

pub fn ending(game: Game, is_users_list: Bool) -> Card {
  tally = game.tally
  vowels =
    Vowel.all.flat_map(vowel => [sample("({vowel.text()})", street_view.her_style), plain(" ")])
  paragraphs: List<Paragraph> = [
    in_parts([plain("Th  c ty w k s t  f nd "), plain(" t c n sp  k  g  n.")]),
    in_parts([bold("The city wakes to find "), bold("it can speak again.")]),
    blank,
    Paragraph { phrases: [vowels] },
    blank,
    sentence("All five vowels are at large, after {tally.turns.with_noun("turn", "turns")}."),
    sentence(
      "You were caught {times(tally.catches)}, and raised suspicion {times(tally.suspicions)}."
    ),
    in_parts([plain("The editor's verdict: "), bold(verdict(tally))]),
    blank,
    in_parts([plain("For this city again, use ")] + options_for(game.seed, is_users_list)),
  ]
  Card { paragraphs, prompt: "Press Enter to leave." }
}

fn options_for(seed: Int, is_users_list: Bool) -> List<Run> {
  if is_users_list {
    [plain("--seed {seed} "), plain("and the same --words.")]
  } else {
    [plain("--seed {seed}.")]
  }
}

fn times(count: Int) -> Text { count.with_noun("time", "times") }

fn verdict(tally: Tally) -> Str {
  match tally.catches + tally.suspicions {
    0 => "clean copy."
    1..=5 => "a few small corrections."
    6..=15 => "needs another draft."
    else => "more red ink than black."
  }
}
