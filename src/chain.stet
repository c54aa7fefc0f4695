// Lays a chain of hiding places along a route, with a cage partway and a gate at the end.
import random { Rng }
import ./grid { Board, Direction, Spot }
import ./hiding
import ./route { Route }
import ./words { Vowel, Word, WordList }

const tries_per_hiding_place = 80

// A loose consonant is in place once she has stood on `from` and taken that many steps.
pub data Push { from: Spot, direction: Direction, steps: Int }

pub data HidingPlace { spot: Spot, vowel: Vowel, push: Push? }

// What she visits on her way down the street, in order.
pub type Stop = hide(HidingPlace) | cage(Spot) | gate(Spot)

pub fn Stop.spot(self) -> Spot {
  match self {
    :hide(place) => place.spot
    :cage(spot) | :gate(spot) => spot
  }
}

pub data Chain { board: Board, start: Spot, stops: List<Stop> }

// Returns the letter that belongs on each empty cell of the chain's words: the vowel for a gap, and
// the consonant for the place that it should be pushed to.
pub fn Chain.missing_letters(self) -> Map<Spot, u8> {
  var letters = Map<Spot, u8>()
  for stop in @stops {
    :hide(place) = stop else continue
    letters[place.spot] = place.vowel.letter
    if place.push is some(push) and @board.at(push.from.toward(push.direction)) is :loose(letter) {
      letters[push.from.toward(push.direction, push.steps + 1)] = letter
    }
  }

  letters
}

// `captive` is caged on this street, and `freed` were freed before it.
pub data Cast { freed: List<Vowel>, captive: Vowel? }

// `taken` has the cells that are in use or next to a letter, so that no word runs into another.
type Builder {
  route: Route,
  rng: Rng,
  board: Board,
  stops: List<Stop> = [],
  taken: Set<Spot> = Set(),
}

// Every `loose_every`th hiding place has to be finished by a push. A place where no word fits is
// left bare, so the caller has to check that the chain is good enough.
pub fn Chain.new(route: Route, cast: Cast, loose_every: Int?, list: WordList, seed: u64) -> Chain {
  var builder = Builder { route, rng: random.new(seed), board: route.board }
  start = route.line[0]
  gate = route.line[route.line.size - 1]
  cage_index = route.line.size / 2
  cage = route.spot_beside(cage_index, edit builder.rng)
  builder.reserve(start)
  builder.reserve(gate)
  builder.board.put(gate, :gate)
  if cast.captive is some(vowel) {
    builder.reserve(cage)
    builder.board.put(cage, :cage(vowel))
  }

  var disguises = usable([Vowel.a] + cast.freed, list), waiting = cast.captive
  var worn = Vowel.a, index = 3, count = 0
  while index < route.line.size - 2 {
    var vowel = builder.rng.choice(disguises) else worn

    // The first hiding place after the cage shows off the new disguise.
    if index > cage_index and waiting.take() is some(captive) {
      builder.stops.push(:cage(cage))
      disguises += usable([captive], list)
      vowel = disguises.last() else worn
    }

    is_loose = loose_every is some(period) and count % period == 1
    if builder.add_hiding_place(index, vowel, worn, is_loose, list) {
      worn = vowel
      count += 1
      index += builder.rng.between(4, 5)
    } else {
      index += 1
    }
  }

  if waiting is not none { builder.stops.push(:cage(cage)) }
  builder.stops.push(:gate(gate))
  Chain { board: builder.board, start, stops: builder.stops }
}

// A user's list may have no words for some vowels.
fn usable(vowels: [Vowel], list: WordList) -> List<Vowel> {
  vowels.filter(vowel => not list.with_vowel(vowel).is_empty())
}

fn Builder.reserve(edit self, spot: Spot) {
  @taken.add(spot)
  for direction in Direction.all { @taken.add(spot.toward(direction)) }
}

// Returns false if nothing fits there. `worn` is the disguise that she'll arrive in.
fn Builder.add_hiding_place(
  edit self,
  index: Int,
  vowel: Vowel,
  worn: Vowel,
  is_loose: Bool,
  list: WordList,
) -> Bool {
  for attempt in 0..tries_per_hiding_place {
    word = @rng.choice(list.with_vowel(vowel)) else return false
    spot = @route.spot_beside(index, edit @rng)
    reading = if @rng.chance(0.5) { Direction.right } else { Direction.down }
    draft = draft_word(word, vowel, spot, reading, is_loose, edit @rng)
    if draft.cells.any(cell => @board.at(cell) is not :pavement or @taken.has(cell)) { continue }

    var board = copy @board
    for (cell, tile) in draft.letters { board.put(cell, tile) }

    // A push or a change of disguise should be needed, but a small list may leave no choice.
    is_needless = (is_loose or vowel != worn)
        and hiding.word_at(board, spot, worn, list) is not none
      or is_loose and hiding.word_at(board, spot, vowel, list) is not none
    if is_needless and attempt < tries_per_hiding_place / 2 { continue }

    @board = board
    for cell in draft.cells { @reserve(cell) }
    @stops.push(:hide(HidingPlace { spot, vowel, push: draft.push }))
    return true
  }

  false
}

// `cells` has all that the hiding place needs: the word's own, and those that a push goes through.
data Draft { letters: List<(Spot, grid.Tile)> = [], cells: List<Spot> = [], push: Push? = none }

// Spells `word` with a gap for its vowel on `spot`. If it's loose, one consonant is set to one
// side.
fn draft_word(
  word: Word,
  vowel: Vowel,
  spot: Spot,
  reading: Direction,
  is_loose: Bool,
  edit rng: Rng,
) -> Draft {
  gap = word.find(vowel.letter) else panic("the word was chosen for this vowel")
  stray = (gap + rng.between(1, word.size - 1)) % word.size
  var draft = Draft {}
  for i, letter in word {
    home = spot.toward(reading, i - gap)
    draft.cells.push(home)
    if is_loose and i == stray {
      away = if rng.chance(0.5) { reading.sideways() } else { reading.sideways().opposite() }
      steps = rng.between(1, 2)
      for distance in 1..=steps + 1 { draft.cells.push(home.toward(away, distance)) }
      draft.letters.push((home.toward(away, steps), :loose(letter)))
      draft.push = Push { from: home.toward(away, steps + 1), direction: away.opposite(), steps }
    } else if i != gap {
      draft.letters.push((home, :fixed(letter)))
    }
  }

  draft
}
