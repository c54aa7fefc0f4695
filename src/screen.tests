// Reads whole screens as a player would, and compares them with what the keys then do.
import random
import extra/tui { Color, Frame }
import ./app { App }
import ./city { Street }
import ./drawings { drawn }
import ./game { Game }
import ./grid { Spot }
import ./player { Player }
import ./sample_games { crowded_game, game_on, game_partway_along }
import ./scene { Move, Scene }
import ./street_view
import ./words { WordList }

// `label` names the move on the rows below the map.
data Choice { key: Text, label: Text, move: Move }

const steps_and_wait: List<Choice> = [
  Choice { key: "h", label: "←", move: :step(:left) },
  Choice { key: "k", label: "↑", move: :step(:up) },
  Choice { key: "j", label: "↓", move: :step(:down) },
  Choice { key: "l", label: "→", move: :step(:right) },
  Choice { key: " ", label: "wait", move: :wait },
]

const disguises: List<Choice> = [
  Choice { key: "a", label: "A", move: :wear(:a) },
  Choice { key: "e", label: "E", move: :wear(:e) },
  Choice { key: "i", label: "I", move: :wear(:i) },
  Choice { key: "o", label: "O", move: :wear(:o) },
  Choice { key: "u", label: "U", move: :wear(:u) },
]

// What a key turned out to do, as the sign and the words that should have foretold it.
data Truth { sign: Text, words: Text = "" }

// Presses the key in a copy of the game. Returns none if that takes no turn.
fn truth_of(game: Game, key: Str) -> Truth? {
  var player = Player.on_street(game, (1, 1))
  _ = player.press(key)
  (before, after) = (game.scene, player.app.game.scene)
  if after.turns == before.turns { return none }
  if after.outcome is :caught { return Truth { sign: "x" } }
  word = after.word(game.list) else return Truth { sign: "+" }
  for i, reader in before.proofreaders {
    if after.proofreaders[i].suspicions != reader.suspicions {
      was = reader.memory.get(after.spot) else panic("he remembered nothing there")
      return Truth { sign: "?", words: " {word.utf8_lossy()}, was {was.utf8_lossy()}" }
    }
  }

  Truth { sign: "*", words: " {word.utf8_lossy()}" }
}

// Returns the three characters of each cell that's wholly on the screen. The map may have scrolled,
// so it goes by where she's drawn.
fn cells_on(frame: Frame, scene: Scene) -> Map<Spot, Text> {
  rows = frame.text()
    .split('\n')
    .list()[1..frame.rows - 4]
    .map(row => row.pad_end(frame.columns).char_list())
  her_row = rows.find_where(row => row.has('(')) else panic("she isn't on the screen")
  her_column = rows[her_row].find('(') else panic("she's on this row")
  var cells = Map<Spot, Text>()
  for y, row in rows {
    for x in her_column % 3..frame.columns - 2 by 3 {
      spot = Spot { x: scene.spot.x + (x - her_column) / 3, y: scene.spot.y + y - her_row }
      cells[spot] = "{row[x]}{row[x + 1]}{row[x + 2]}"
    }
  }

  cells
}

fn marked_cell(scene: Scene, spot: Spot, sign: Str) -> Text {
  match scene.board.at(spot) {
    :pavement => " {sign} "
    :loose(letter) => "{sign}{Char(letter)}{sign}"
    :cage(vowel) => "{sign}{vowel.text()}{sign}"
    :gate => "{sign}{sign}{sign}"
    :wall | :fixed(_) => panic("she stepped into something solid")
  }
}

// Expects a true mark for each move that can be made, and no other mark anywhere. Returns the
// moves and their signs.
fn expect_true_marks(
  game: Game,
  size: (Int, Int) = (80, 24),
  shows_hints: Bool = false,
) -> List<(Move, Text)> {
  frame = Player(App { game, page: :street, shows_hints }, size).frame_after("")
  scene = game.scene
  var unmarked = cells_on(frame, scene), met = List<(Move, Text)>()
  for (row, choices) in [(frame.rows - 3, steps_and_wait), (frame.rows - 2, disguises)] {
    var full = List<Text>(), brief = List<Text>()
    for choice in choices {
      truth = truth_of(game, choice.key) else continue
      met.push((choice.move, truth.sign))
      full.push("{choice.label} {truth.sign}{truth.words}")
      brief.push("{choice.label} {truth.sign}")
      :step(direction) = choice.move else continue
      spot = scene.spot.toward(direction)
      expect unmarked.swap_remove(spot) == some(marked_cell(scene, spot, truth.sign))
    }

    // Each mark has four more spaces around it and inside it.
    expected = if full.sum(mark => mark.char_count() + 4) <= frame.columns { full } else { brief }
    expect frame.text().split('\n').list()[row].words().list().join(" ") == expected.join(" ")
  }

  // A proofreader who stares is drawn between question marks, which aren't a mark.
  for reader in scene.proofreaders {
    if reader.staring > 0 and unmarked.swap_remove(reader.spot) is some(cell) {
      expect cell == "?¶?"
    }
  }

  for _, cell in unmarked { expect not "+*?x".bytes.any(sign => cell.has(sign)) }
  met
}

// Returns the background of each column of each row.
fn backgrounds(frame: Frame) -> List<List<Color>> {
  frame.runs()
    .map(row => row.flat_map(run => List.filled(run.text.char_count(), run.style.background)))
}

// Expects light on each cell that a proofreader sees, and on no other. It leaves out the cells with
// a color of their own: hers, his, a mark's, a cage's and the open gate's.
fn expect_true_light(game: Game) {
  scene = game.scene
  frame = Player.on_street(game).frame_after("")
  colors = backgrounds(frame)
  for spot, cell in cells_on(frame, scene) {
    has_own_color = cell == "OUT" or "(¶+*?x|".chars.any(sign => cell.contains("{sign}"))
    if has_own_color or not spot.is_on_board() { continue }
    is_seen = scene.is_watched(spot)
    color = if is_seen { street_view.lamplight } else { street_view.night }
    expect colors[spot.y + 1][2 + 3 * spot.x..5 + 3 * spot.x] == [color, color, color]

    // Bare pavement shows it without color too.
    expect cell != if is_seen { "   " } else { " · " }
  }
}

test "the light stops at a corner, and she's caught just where it was" {
  game = game_on(drawn([".>....", "###...", "###..@"]), WordList.parse("cat"))
  rows = Player.on_street(game).press("").lines()
  expect rows[1].starts_with("      ¶> ·  ·  ·  · ▒")
  expect rows[2].starts_with("  ▒▒▒▒▒▒▒▒▒    ·  x ▒")
  expect rows[3].starts_with("  ▒▒▒▒▒▒▒▒▒    + (A)▒")
  expect truth_of(game, "k")?.sign == "x" and truth_of(game, "h")?.sign == "+"
}

test "wherever she strays on a real street, the light is true, and each mark says what its key does" (
  seed: u8,
  street: Street,
  progress: u8,
  strays: [Move; 8],
) {
  set_time_limit(120s)
  var game = game_partway_along(street, seed, progress)
  for move in strays {
    _ = expect_true_marks(game)
    expect_true_light(game)
    game.play(move)
    if game.scene.outcome is :caught { game.take_back() }
  }
}

test "in a crowded corner, every kind of move shows every kind of mark, and each is true" {
  set_time_limit(120s)
  var rng = random.new(1), kinds = Set<Text>()
  for _ in 0..30 {
    var game = crowded_game(edit rng)
    for _ in 0..8 {
      expect_true_light(game)
      met = expect_true_marks(game)
      for (move, sign) in met {
        kinds.add(match move {
          :step(_) => "step {sign}"
          :wear(_) => "wear {sign}"
          :wait => "wait {sign}"
        })
      }

      if rng.choice(met) is some((move, _)) { game.play(move) } else { game.take_back() }
    }
  }

  expect kinds.keys().sorted()
    == ["step", "wait", "wear"].flat_map(kind => ["*", "+", "?", "x"].map(sign => "{kind} {sign}"))
}

test "the hint for an X doesn't look like the mark for being caught" {
  hints = Map.of_pairs([(Spot { x: 4, y: 0 }, u8('X'))])
  game = game_on(drawn(["@.B..."]), WordList.parse("box"), hints: hints)
  expect Player.on_street(game).press("p").lines()[1].starts_with("  (A) +  B    :X:   ▒")
}

test "no hint for any letter covers a mark, or passes for one" {
  letter = u8(each(Int('A')..=Int('Z')))
  var hints = Map<Spot, u8>(), rng = random.new(letter)
  for y in 0..grid.height {
    for x in 0..grid.width { hints[Spot { x, y }] = letter }
  }

  _ = expect_true_marks(crowded_game(edit rng, hints), shows_hints: true)
}

// She's in B_LLS with every vowel free, and he has just read BALLS.
fn four_suspicious_disguises() -> Game {
  start = drawn(["......", "B@LLS<", "......"], freed: [:e, :i, :o, :u])
  var game = game_on(start, WordList.parse("balls bells bills bolls bulls"))
  game.play(:wait)
  game.play(:wait)
  game
}

test "a row of marks that's too long for the screen leaves out its words, and none of its marks" {
  game = four_suspicious_disguises()
  expect Player.on_street(game).press("").lines()[22].trim() == "E  ?   I  ?   O  ?   U  ?"
  expect Player.on_street(game, (96, 24)).press("").lines()[22].ends_with("U  ? BULLS, was BALLS")
}

// This is the least that has room for her neighbors, and for a row of five marks without words.
type Columns = Int where 38 <= it <= 120
type Rows = Int where 8 <= it <= 30

test "every mark is shown on a small screen, wherever the street has scrolled to" (
  columns: Columns,
  rows: Rows,
  seed: u32,
) {
  var rng = random.new(seed)
  _ = expect_true_marks(four_suspicious_disguises(), (columns, rows))
  _ = expect_true_marks(crowded_game(edit rng), (columns, rows))

  // She's anywhere on an open board, even at its edge.
  var drawing = List.filled(grid.height, ".".repeat(grid.width))
  x = rng.below(grid.width)
  drawing[rng.below(grid.height)] = ".".repeat(x) + "@" + ".".repeat(grid.width - x - 1)
  open = drawn(drawing.map(row => row[..]))
  _ = expect_true_marks(game_on(open, WordList.parse("cat")), (columns, rows))
}
