// Plays at random in every valley, and checks that what the player is told is true of the plain
// model.
import random
import ./atlas
import ./command
import ./game { Game }
import ./model { Choice, Laid }
import ./railway { Railway }
import ./samples { ask, plain }
import ./surveyor
import ./valley { Valley }

// The surveyor's line, so that play often gets as far as a crossing and the summit.
fn good_line(valley: Valley) -> List<Text> {
  var railway = Railway.new(valley), words = List<Text>()
  while surveyor.advise(railway) is :lay(move) {
    railway.lay(move) catch _ { panic("the surveyor's moves are legal") }
    words.push(command.spell(move))
  }

  words
}

fn square_name(x: Int, y: Int) -> Text { "{"ABCDEFGH"[x..x + 1]}{y + 1}" }

// The lines that follow the plan.
fn expected_status(valley: Valley, line: [Laid]) -> Text {
  counts = ["straight", "curve", "bridge", "tunnel"].map(kind => {
    left = model.left_in_stock(valley, line, kind)
    if left == 1 { "1 {kind}" } else { "{left} {kind}s" }
  })

  stock = "In stock: {counts.join(", ")}."
  if model.is_at_summit(valley, line) { return stock }

  end = model.end_of(valley, line)
  heading = match (end.dx, end.dy) {
    (0, -1) => "north"
    (0, 1) => "south"
    (1, 0) => "east"
    else => "west"
  }

  (x, y) = (end.x + end.dx, end.y + end.dy)
  ahead = if model.is_inside(valley, x, y) {
    "into {square_name(x, y)} (ground {valley.ground[y][x]})"
  } else {
    "out of the valley"
  }

  words = model.fitting(valley, line).map(choice => choice.word())
  fits = if words.is_empty() { "Nothing fits: try undo." } else { "Fits: {words.join(" ")}" }
  "{stock}\nAt height {end.height}, heading {heading} {ahead}. {fits}"
}

// Every reason that could truly be given for refusing a piece. The game may pick any of them.
fn true_reasons(valley: Valley, line: [Laid], choice: Choice) -> List<Text> {
  var reasons = List<Text>()
  kind = model.kind_of(choice.letter)
  if model.is_at_summit(valley, line) { reasons.push("the line already ends at the summit") }
  if model.left_in_stock(valley, line, kind) == 0 { reasons.push("there are no {kind}s in stock") }

  end = model.end_of(valley, line)
  (x, y) = (end.x + end.dx, end.y + end.dy)
  if not model.is_inside(valley, x, y) { return reasons + ["it would be outside the valley"] }

  ground = valley.ground[y][x]
  height = if kind is "bridge" | "tunnel" { end.height + choice.rise } else { Int(ground) }
  limit = "and the limit is {valley.max_grade}"
  if height > end.height + valley.max_grade {
    reasons.push("it would rise by {height - end.height}, {limit}")
  }

  if height < end.height - valley.max_grade {
    reasons.push("it would fall by {end.height - height}, {limit}")
  }

  if kind == "bridge" and height <= ground {
    reasons.push("a bridge at {height} isn't above the ground, at {ground}")
  }

  if kind == "tunnel" and height >= ground {
    reasons.push("a tunnel at {height} isn't below the ground, at {ground}")
  }

  for other in line.filter(laid => (laid.x, laid.y) == (x, y)) {
    is_parallel = other.dx * end.dx + other.dy * end.dy != 0
    if kind == "curve" or other.letter is "l" | "r" or is_parallel {
      reasons.push("tracks can only cross at a right angle, and not on a curve")
    }

    gap = (height - other.height).abs()
    if gap < valley.clearance {
      reasons.push("the crossing would clear by {gap}, and it needs {valley.clearance}")
    }
  }

  reasons
}

fn car_name(valley: Valley, car: Int) -> Text {
  if car == valley.cars { "its last car" } else { "car {car} of {valley.cars}" }
}

// The words of the log's line for piece `at`.
fn expected_entry(valley: Valley, line: [Laid], at: Int) -> Text {
  engine = line[at]
  train = "{"o".repeat(min(at, valley.cars))}@{".".repeat(line.size - at - 1)}"
  var entry = "{square_name(engine.x, engine.y)} {model.kind_of(engine.letter)} {engine.height} "
  entry += train.pad_start(line.size, '.')
  for car in 1..=at {
    other = line[at - car]
    if (other.x, other.y) != (engine.x, engine.y) { continue }
    entry += if car > valley.cars {
      " crosses empty track: a loop of {car}"
    } else if other.height < engine.height {
      " passes {engine.height - other.height} above {car_name(valley, car)}!"
    } else {
      " passes {other.height - engine.height} below {car_name(valley, car)}"
    }
  }

  entry
}

fn expected_verdict(valley: Valley, line: [Laid]) -> Text {
  if not model.is_at_summit(valley, line) { return "NOT YET: the track ends before the summit." }
  car = model.winning_car(valley, line)
  if car == 0 {
    "NOT YET: the train reaches the summit, but never passes above its own tail.\n"
      + "The line has to cross over itself after a loop of at most {valley.cars} pieces."
  } else if car < valley.cars {
    "SOLVED: the engine passes above car {car} of {valley.cars}.\n"
      + "For a perfect line, make a loop of exactly {valley.cars} pieces.\n"
      + "Every valley has its railway. Well done!"
  } else {
    "SOLVED, with a perfect line: the engine passes above its own last car.\n"
      + "Every valley has its railway. Well done!"
  }
}

// The squares of a plan that have this mark in their middle.
fn marked_squares(drawing: Str, mark: Char) -> Set<Text> {
  var squares = Set<Text>()
  for y, row in drawing.lines() {
    for x, character in row.char_list() {
      if character == mark { squares.add(square_name((x - 10) / 6, (y - 2) / 2)) }
    }
  }

  squares
}

// It shows the whole train, as its engine first passes above the car that the verdict names.
fn expect_true_photograph(report: Str, valley: Valley, line: [Laid]) {
  car = model.winning_car(valley, line)
  (_, after_caption) = report.cut_text("The owner's photograph, taken over ")
  expect (after_caption is none) == (car == 0)
  rest = after_caption else return

  names = line.map(laid => square_name(laid.x, laid.y))
  var at = car
  while names[at] != names[at - car] or line[at].height < line[at - car].height { at += 1 }
  expect rest.starts_with("{names[at]}:\n\n")

  drawing = rest.cut_text("\n\nSOLVED").0.trim_prefix("{names[at]}:\n\n")
  expect marked_squares(drawing, '@') == Set.of([names[at]])
  expect marked_squares(drawing, 'o')
    == Set.of(names[..at].last_items(valley.cars).filter(name => name != names[at]))
}

fn expect_true_run(report: Str, valley: Valley, line: [Laid]) {
  expect report.contains("\n\n{expected_status(valley, line)}\n\n")
  (_, some(log)) = report.cut_text("o a car).\n") else panic("a run has a log")
  expect log.cut_text("\n\n").0.lines().map(entry => entry.words().list().join(" "))
    == List.filled_by(line.size, at => expected_entry(valley, line, at))
  expect_true_photograph(report, valley, line)
  expect report.ends_with("\n\n{expected_verdict(valley, line)}")
}

fn random_choice(edit rng: random.Rng) -> Choice {
  letter = ["s", "l", "r", "b", "t"][rng.below(5)]
  Choice { letter, rise: if letter is "b" | "t" { rng.below(7) - 3 } else { 0 } }
}

test "the game agrees with the model on every refusal, position and verdict" {
  at = each(0..atlas.valleys.size)
  words = good_line(atlas.valleys[at])
  var rng = random.new(at), valley = copy atlas.valleys[at]
  valley.cars += each(-1, 0, 1)

  for _ in 0..12 {
    var game = Game.new([valley]), line = List<Laid>()
    for step in 0..80 {
      is_guided = step < words.size and rng.below(20) > 0
      choice = if is_guided { model.choice_of(words[step]) } else { random_choice(edit rng) }
      answer = ask(edit game, choice.word())

      if model.next_piece(valley, line, choice) is some(laid) {
        line.push(laid)
        if model.is_at_summit(valley, line) {
          expect_true_run(answer, valley, line)
        } else {
          expect answer.ends_with("\n\n{expected_status(valley, line)}")
          expect not answer.contains("SOLVED") and not answer.starts_with("Can't lay")
        }

        continue
      }

      expect true_reasons(valley, line, choice)
        .map(reason => "Can't lay {choice.word()}: {reason}.")
        .has(answer)
      if rng.below(4) == 0 and not line.is_empty() {
        expect_true_run(ask(edit game, "run"), valley, line)
        _ = line.pop()
        expect ask(edit game, "undo").ends_with("\n\n{expected_status(valley, line)}")
      }
    }
  }
}

// Every reason that could truly be given for not moving piece `at` by `step`.
fn true_shift_reasons(valley: Valley, line: [Laid], at: Int, step: Int) -> List<Text> {
  piece = line[at]
  height = piece.height + step
  rise = height - model.end_of(valley, line[..at]).height
  var reasons = true_reasons(valley, line[..at], Choice { letter: piece.letter, rise })
  for later in line[at + 1..] {
    gap = (height - later.height).abs()
    if (later.x, later.y) == (piece.x, piece.y) and gap < valley.clearance {
      reasons.push("the crossing would clear by {gap}, and it needs {valley.clearance}")
    }
  }

  next = line.get(at + 1) else return reasons
  limit = "and the limit is {valley.max_grade}"
  if next.height > height + valley.max_grade {
    reasons.push("the next piece would rise by {next.height - height}, {limit}")
  }

  if next.height < height - valley.max_grade {
    reasons.push("the next piece would fall by {height - next.height}, {limit}")
  }

  reasons
}

// A new game, with the line typed in piece by piece.
fn game_after_laying(valley: Valley, line: [Laid]) -> Game {
  var game = Game.new([valley])
  for at, laid in line {
    rise = laid.height - model.end_of(valley, line[..at]).height
    choice = Choice { letter: laid.letter, rise: if laid.letter is "b" | "t" { rise } else { 0 } }
    _ = game.answer(choice.word())
  }

  game
}

// Raises or lowers what's on each square of a line, and compares with laying it all again.
fn expect_true_shifts(valley: Valley, line: [Laid]) {
  before = game_after_laying(valley, line)
  for laid in line {
    square = square_name(laid.x, laid.y)
    for (word, done, opposite, step) in [
      ("raise", "Raised", "lower", 1),
      ("lower", "Lowered", "raise", -1),
    ] {
      var game = copy before
      answer = ask(edit game, "{word} {square}")
      at = model.piece_to_shift(line, laid.x, laid.y) else {
        expect answer == "Can't {word} {square}: there's no bridge or tunnel there."
        expect game == before
        continue
      }

      if model.shifted(valley, line, at, step) is some(moved) {
        var expected = game_after_laying(valley, moved)
        news = "{done} the {model.kind_of(moved[at].letter)} on {square} to {moved[at].height}."
        expect game == expected and answer == "{news}\n\n{ask(edit expected, "")}"
        _ = ask(edit game, "{opposite} {square}")
      } else {
        expect true_shift_reasons(valley, line, at, step)
          .map(reason => "Can't {word} {square}: {reason}.")
          .has(answer)
      }

      expect game == before
    }
  }
}

test "raise and lower agree with the model all along each valley's perfect line" {
  valley = atlas.valleys[each(0..atlas.valleys.size)]
  line = model.line_of(valley, good_line(valley).join(" "))
  for size in 1..=line.size { expect_true_shifts(valley, line[..size]) }
}

// The route crosses itself four times, and each of its straights may be a bridge or a tunnel.
test "raise and lower agree with the model on lines full of bridges and tunnels" (seed: u32) {
  var rng = random.new(seed), valley = plain(), line = List<Laid>()
  valley.max_grade = 1 + rng.below(3)
  valley.clearance = 1 + rng.below(3)
  for turn in "s s s s l l s l s s r r s s s r s r s s s".words() {
    fits = model.fitting(valley, line).filter(choice => if turn == "s" {
      choice.letter is not "l" | "r"
    } else {
      choice.letter == turn
    })

    choice = rng.choice(fits) else break
    line.push(model.next_piece(valley, line, choice) else panic("the choice fits"))
  }

  expect_true_shifts(valley, line)
}
