fn chain_for(list: WordList, seed: u32) -> Chain {
  var rng = random.new(seed)
  Chain.new(Route.new(8, edit rng), Cast { freed: [:e], captive: :i }, 3, list, seed)
}

fn hiding_places(chain: Chain) -> List<HidingPlace> {
  chain.stops.filter_map(stop => if stop is :hide(place) { place } else { none })
}

test "every hiding place is a word once its push is made, in a disguise that she has by then" (
  seed: u32,
) {
  list = WordList.built_in()
  chain = chain_for(list, seed)
  var board = copy chain.board, disguises: List<Vowel> = [:a, :e]
  for stop in chain.stops {
    if stop is :cage(spot) {
      expect board.at(spot) == :cage(:i)
      disguises.push(:i)
    }

    :hide(place) = stop else continue
    if place.push is some(push) {
      for step in 1..=push.steps {
        expect board.push(push.from.toward(push.direction, step), push.direction)
      }
    }

    expect board.at(place.spot) == :pavement and disguises.has(place.vowel)
    expect hiding.word_at(board, place.spot, place.vowel, list) is not none
  }

  expect disguises.size == 3 and chain.stops.last() is some(:gate(_))
}

test "a chain has many links, some loose and some for the new vowel" {
  places = hiding_places(chain_for(WordList.built_in(), u32(each(0..5))))
  expect places.size >= 6
  expect places.any(place => place.push is not none) and places.any(place => place.vowel == :i)
}

test "one word is enough for a chain, and with none the street is bare" {
  expect hiding_places(chain_for(WordList.parse("cat"), 1)).size >= 6
  expect hiding_places(chain_for(WordList.parse(""), 1)).is_empty()
}

test "the missing letters finish every word of the chain" (seed: u32) {
  list = WordList.built_in()
  chain = chain_for(list, seed)
  letters = chain.missing_letters()
  var board = copy chain.board
  for spot, letter in letters {
    if words.vowel_for(letter) is none { board.put(spot, :fixed(letter)) }
  }

  for place in hiding_places(chain) {
    expect letters.get(place.spot) == place.vowel.letter
    expect hiding.word_at(board, place.spot, place.vowel, list) is not none
  }
}
