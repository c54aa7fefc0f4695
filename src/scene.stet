// One street as it stands, and the rules of a turn. This module knows nothing about the screen.
import ./grid { Board, Direction, Spot, Tile }
import ./hiding
import ./proofreader { Proofreader }
import ./words { Vowel, Word, WordList }

pub type Move = step(Direction) | wear(Vowel) | wait

// Why a move can't be made. A refused move doesn't take a turn.
pub type Refusal = blocked | gate_locked | not_freed | already_worn | over | unsafe_to_wait

pub type Outcome = at_large | caught | escaped

pub type Scene {
  pub readonly board: Board,
  pub readonly spot: Spot,
  pub readonly worn: Vowel = :a,
  pub readonly freed: List<Vowel>,
  pub readonly proofreaders: List<Proofreader> = [],
  pub readonly turns: Int = 0,
  pub readonly outcome: Outcome = :at_large,
}
  // She only wears her own face, or that of a vowel that she has freed.
  claim @worn == :a or @freed.has(@worn)
  claim @spot.is_on_board()

// `freed` has the vowels that she freed on earlier streets.
pub fn Scene.new(take board: Board, start: Spot, take freed: List<Vowel>) -> Scene {
  require start.is_on_board()

  Scene { board, spot: start, freed }
}

pub fn Scene.post(edit self, take reader: Proofreader) { @proofreaders.push(reader) }

// Returns the word that she's hiding in, which is the one that a proofreader reads and remembers.
pub fn Scene.word(self, list: WordList) -> Word? {
  claim (result is not none) == @is_in_a_word(list)
  claim if result is some(word) {
    list.all.has(word) and hiding.completes(@board, @spot, @worn, word)
  }

  claim every word in list.all {
    if hiding.completes_across(@board, @spot, @worn, word) { result == some(word) }
  }

  hiding.word_at(@board, @spot, @worn, list)
}

pub spec fn Scene.is_in_a_word(self, list: WordList) -> Bool {
  any word in list.all { hiding.completes(@board, @spot, @worn, word) }
}

pub fn Scene.can_wear(self, vowel: Vowel) -> Bool { vowel == :a or @freed.has(vowel) }

// Says whether any of her disguises would complete a word on `spot`.
pub fn Scene.has_gap_at(self, spot: Spot, list: WordList) -> Bool {
  Vowel.all.any(vowel => @can_wear(vowel) and hiding.word_at(@board, spot, vowel, list) is not none)
}

pub fn Scene.is_watched(self, spot: Spot) -> Bool {
  claim result == any reader in @proofreaders { reader.has_in_sight(@board, spot) }

  @proofreaders.any(reader => reader.sees(@board, spot))
}

pub fn Scene.suspicions(self) -> Int {
  claim (result > 0) == any reader in @proofreaders { reader.suspicions > 0 }

  @proofreaders.sum(reader => reader.suspicions)
}

// Says which moves are fair. It's written from the rules, and shares no code with `play`.
pub spec fn Scene.allows(self, move: Move) -> Bool {
  @outcome == :at_large and match move {
    :wait => true
    :wear(vowel) => vowel != @worn and (vowel == :a or @freed.has(vowel))
    :step(direction) => {
      next = @spot.toward(direction)
      beyond = next.toward(direction)
      @is_vacant(next) and match @board.at(next) {
        :pavement | :cage(_) => true
        :wall | :fixed(_) => false
        :loose(_) => @board.at(beyond) is :pavement and @is_vacant(beyond)
        :gate => every spot: Spot { @board.at(spot) is not :cage(_) }
      }
    }
  }
}

spec fn Scene.is_vacant(self, spot: Spot) -> Bool {
  every reader in @proofreaders { reader.spot != spot }
}

// Returns what a fair move leaves on `spot`. A step opens a cage or pushes a loose consonant, and
// nothing else ever changes.
spec fn Scene.tile_after(self, move: Move, spot: Spot) -> Tile {
  :step(direction) = move else return @board.at(spot)
  next = @spot.toward(direction)
  match @board.at(next) {
    :cage(_) | :loose(_) if spot == next => :pavement
    :loose(letter) if spot == next.toward(direction) => :loose(letter)
    else => @board.at(spot)
  }
}

// Plays one turn: she moves, the proofreaders look, and then they walk. So the cells that they're
// watching before her move are the ones that it has to reckon with.
pub fn Scene.play(edit self, move: Move, list: WordList) {
  claim if fails { identical(self, old self) }
  claim succeeds == (old self).allows(move)

  // A fair move takes one turn, and does what she asked for and no more.
  claim if succeeds {
    @turns == old @turns + 1 and match move {
      :step(direction) => @spot == (old @spot).toward(direction) and @worn == old @worn
      :wear(vowel) => @spot == old @spot and @worn == vowel
      :wait => @spot == old @spot and @worn == old @worn
    }
  }

  claim if succeeds {
    every spot: Spot { @board.at(spot) == (old self).tile_after(move, spot) }
  }

  // She never steps into a wall, a letter or a proofreader.
  claim if succeeds and move is :step(_) {
    @board.at(@spot) is :pavement | :gate and (old self).is_vacant(@spot)
  }

  // No consonant is lost or made. One only moves if it's loose and she steps into its place.
  // These two stay beside the claim on `tile_after`, which restates the rule for a push. If both it
  // and the code lost or made a letter, only these would notice.
  claim every spot: Spot {
    before = (old @board).at(spot)
    if before.letter() is not none and @board.at(spot) != before {
      before is :loose(_)
        and @spot == spot
        and move is :step(direction)
        and @board.at(spot.toward(direction)) == before
    }
  }

  claim every spot: Spot {
    if @board.at(spot).letter() is not none and @board.at(spot) != (old @board).at(spot) {
      move is :step(direction)
        and spot == @spot.toward(direction)
        and @board.at(spot) == (old @board).at(@spot)
    }
  }

  // A vowel is only freed by reaching its cage, and nobody is left behind.
  claim every vowel: Vowel {
    @freed.has(vowel)
      == ((old @freed).has(vowel)
        or succeeds and move is :step(_) and (old @board).at(@spot) == :cage(vowel))
  }

  claim if succeeds {
    (@outcome == :escaped) == (move is :step(_) and @board.at(@spot) is :gate)
  }

  claim if succeeds and @outcome == :escaped { @board.captive() is none }

  // She's caught exactly when she's seen outside a word, unless she has just left by the gate. What
  // counts is the light as it was drawn before her move, whatever she has pushed since.
  claim if succeeds and @outcome != :escaped {
    (@outcome == :caught)
      == (not @is_in_a_word(list)
        and any reader in old @proofreaders { reader.has_in_sight(old @board, @spot) })
  }

  claim if fails or @outcome != :at_large { identical(@proofreaders, old @proofreaders) }
  claim @proofreaders.size == (old @proofreaders).size
  claim if succeeds and @outcome == :at_large {
    every i, reader in @proofreaders {
      reader.follows((old @proofreaders)[i], @board, @spot, @word(list))
    }
  }

  if @outcome is not :at_large { fail Refusal.over }
  match move {
    :step(direction) => @step(direction)
    :wear(vowel) => @wear(vowel)
    :wait => {}
  }

  prove every x: Int, y: Int {
    (@board.tile(x, y) is :wall) == ((old @board).tile(x, y) is :wall)
  }

  @turns += 1
  if @outcome is :escaped { return }
  word = @word(list)
  if word is none and @is_watched(@spot) {
    @outcome = :caught
    return
  }

  for edit reader in @proofreaders { reader.take_turn(@board, @spot, word) }
}

// Returns the scene that `play` would leave, or none if it would refuse the move.
pub fn Scene.after(self, move: Move, list: WordList) -> Scene? {
  var next = copy self
  next.play(move, list) catch _ { return none }
  next
}

fn Scene.has_proofreader_on(self, spot: Spot) -> Bool {
  @proofreaders.any(reader => reader.spot == spot)
}

fn Scene.step(edit self, direction: Direction) {
  next = @spot.toward(direction)
  if @has_proofreader_on(next) { fail Refusal.blocked }
  match @board.at(next) {
    :pavement => {}
    :wall | :fixed(_) => fail Refusal.blocked
    :loose(_) => {
      if @has_proofreader_on(next.toward(direction)) { fail Refusal.blocked }
      if not @board.push(next, direction) { fail Refusal.blocked }
    }
    :cage(vowel) => {
      @board.put(next, :pavement)
      @freed.push(vowel)
    }
    :gate => {
      if @board.captive() is not none { fail Refusal.gate_locked }
      @outcome = :escaped
    }
  }

  @spot = next
}

fn Scene.wear(edit self, vowel: Vowel) {
  if not @can_wear(vowel) { fail Refusal.not_freed }
  if vowel == @worn { fail Refusal.already_worn }
  @worn = vowel
}
