import crc
import ./drawings { drawn, few_words }

fn level_of(street: Street, list: WordList, seed: Int) -> Level {
  build(street, list, seed) catch _ { panic("{street.title} wasn't built from seed {seed}") }
}

test "every street can be won by its solution, with nobody growing suspicious" {
  list = WordList.built_in()
  street = each(Street.all)
  for seed in 0..3 {
    level = level_of(street, list, seed)
    var current = copy level.start
    expect current.proofreaders.size == street.proofreaders
    expect current.board.captive() == street.captive and not current.is_watched(current.spot)
    expect not sneaking.can_pass_unseen(current)
    for move in level.solution { current.play(move, list) }
    expect current.outcome == :escaped and current.suspicions() == 0
  }
}

test "she starts each street with the vowels that she freed on the earlier ones" {
  list = WordList.built_in()
  expect Street.all.map(street => level_of(street, list, 7).start.freed)
    == [[], [], [:e], [:e, :i], [:e, :i, :o], [:e, :i, :o, :u]]
}

test "a seed always builds the same street, and another seed builds another" {
  list = WordList.built_in()
  expect level_of(:errata, list, 1) == level_of(:errata, list, 1)
  expect level_of(:errata, list, 1).start.board != level_of(:errata, list, 2).start.board
}

test "swapping two words of a list doesn't change the street" {
  first = level_of(:preface, WordList.parse("cat hat"), 1)
  expect first == level_of(:preface, WordList.parse("hat cat"), 1)
}

test "a street depends on which words there are, and not on their order, case or repeats" (
  seed: u32,
  street: Street,
) {
  set_time_limit(120s)
  text = "cat hat at stamp bed pen shelf pin fig dog cot clock sun bug"
  var entries = text.words().map(word => "{word}"), rng = random.new(seed)
  for _ in 0..3 { entries.push(entries[rng.below(entries.size)].upper_ascii()) }
  rng.shuffle(edit entries)
  rewritten = WordList.parse(entries.join("\n"))
  expect level_of(street, rewritten, seed) == level_of(street, WordList.parse(text), seed)
}

test "a street can't be built with nowhere to hide" {
  expect build(:preface, WordList.parse("dog"), 1) fails Unbuildable {}
}

test "a small list, or one that lacks some vowels, builds every street" {
  list = WordList.parse(each("cat", "at", "cat cot cut", "black stamp shelf", "scratch dog"))
  for street in Street.all {
    level = level_of(street, list, 5)
    expect is_won_by(level.start, level.solution, list)
  }
}

test "a street isn't won by stopping short, or by an escape after raising suspicion" {
  street = drawn([".$...", "C@T.<"], freed: [:o])
  expect is_won_by(street, [:wait, :wait, :step(:up)], few_words())
  expect not is_won_by(street, [:wait, :wait], few_words())
  expect not is_won_by(street, [:wait, :wait, :wear(:o), :step(:up)], few_words())
}

test "any seed builds a street with its cage, and with a start that nobody's rounds look at" (
  seed: Int,
  street: Street,
) {
  set_time_limit(120s)
  list = WordList.built_in()
  var current = level_of(street, list, seed).start
  expect current.board.captive() == street.captive and current.worn == :a
  for _ in 0..2 * longest_beat + 2 {
    expect not current.is_watched(current.spot)
    current.play(:wait, list)
  }
}

// A checksum of the six streets: their cells, where she starts, and how each proofreader does.
fn city_checksum(list: WordList, seed: Int) -> u32 {
  var text = ""
  for street in Street.all {
    start = level_of(street, list, seed).start
    for y in 0..grid.height {
      for x in 0..grid.width { text.add("{start.board.at(Spot { x, y })}") }
    }

    text.add("{start.spot}")
    for reader in start.proofreaders { text.add("{reader.beat}{reader.spot}{reader.facing}") }
  }

  crc.crc32(0, text)
}

// Players keep their seeds, so these checksums mustn't change.
test "a seed and a list build the city that they always have" {
  set_time_limit(120s)
  expect city_checksum(WordList.built_in(), 11) == 2433287138
  expect city_checksum(WordList.parse("cat hat pan"), 3) == 1464260523
  expect city_checksum(WordList.parse("Dog boat cat;hat\u{a0}stamp don't"), -7) == 584853401
  expect city_checksum(WordList.parse("scratchy strength"), 50) == 3285562370
}
