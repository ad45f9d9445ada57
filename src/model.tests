// Plays at random in every valley, against a plain model that's written from the spec's words. It
// covers what the claims take on trust: which piece a move lays, the height map and the summit.
import random
import ./atlas
import ./command
import ./game { Game }
import ./railway { Railway }
import ./surveyor
import ./valley { Valley }

data Laid { letter: Text, x: Int, y: Int, dx: Int, dy: Int, height: Int }

// Returns the piece that's laid by a letter and a rise, or none if a rule forbids it.
fn next_piece(valley: Valley, line: [Laid], letter: Str, rise: Int) -> Laid? {
  if is_at_summit(valley, line) { return none }
  station = Laid {
    letter: "s",
    x: -1,
    y: valley.station_row,
    dx: 1,
    dy: 0,
    height: valley.station_height,
  }

  last = line.last() else station
  (x, y) = (last.x + last.dx, last.y + last.dy)
  if not (0 <= y < valley.ground.size and 0 <= x < valley.ground[0].size) { return none }

  ground = valley.ground[y][x]
  height = if letter is "b" | "t" { last.height + rise } else { Int(ground) }
  if letter == "b" and height <= ground { return none }
  if letter == "t" and height >= ground { return none }
  if (height - last.height).abs() > valley.max_grade { return none }

  (alike, stock) = match letter {
    "s" => ("s", valley.stock.straights)
    "b" => ("b", valley.stock.bridges)
    "t" => ("t", valley.stock.tunnels)
    else => ("lr", valley.stock.curves)
  }

  if line.count(laid => alike.contains(laid.letter)) == stock { return none }
  for laid in line {
    if (laid.x, laid.y) != (x, y) { continue }
    if "lr".contains(letter) or "lr".contains(laid.letter) { return none }
    if laid.dx * last.dx + laid.dy * last.dy != 0 { return none }
    if (laid.height - height).abs() < valley.clearance { return none }
  }

  (dx, dy) = match letter {
    "l" => (last.dy, -last.dx)
    "r" => (-last.dy, last.dx)
    else => (last.dx, last.dy)
  }

  Laid { letter, x, y, dx, dy, height }
}

fn is_at_summit(valley: Valley, line: [Laid]) -> Bool {
  last = line.last() else return false
  (last.x, last.y) == (valley.summit.column, valley.summit.row)
    and last.height == valley.ground[last.y][last.x]
}

// Moves a whole train along the line, and looks under its engine.
fn passes_above_itself(valley: Valley, line: [Laid]) -> Bool {
  var cars = List<Laid>()
  for engine in line {
    if cars.any(car => (car.x, car.y) == (engine.x, engine.y) and car.height < engine.height) {
      return true
    }

    cars.insert(0, engine)
    cars.truncate(valley.cars)
  }

  false
}

// The surveyor's line, so that play often gets as far as a crossing and the summit.
fn good_line(valley: Valley) -> List<Text> {
  var railway = Railway.new(valley), words = List<Text>()
  while surveyor.advise(railway) is :lay(move) {
    railway.lay(move) catch _ { panic("the surveyor's moves are legal") }
    words.push(command.spell(move))
  }

  words
}

test "the game agrees with the model on every refusal, position and verdict" {
  at = each(0..atlas.valleys.size)
  words = good_line(atlas.valleys[at])
  var rng = random.new(at), valley = copy atlas.valleys[at]
  valley.cars += each(-1, 0, 1)

  for _ in 0..12 {
    var game = Game.new([valley]), line = List<Laid>()
    for step in 0..80 {
      is_guided = step < words.size and rng.below(20) > 0
      letter = if is_guided { words[step][..1] } else { ["s", "l", "r", "b", "t"][rng.below(5)] }
      rise = if is_guided { words[step][1..].to_int() else 0 } else { rng.below(7) - 3 }
      typed = if letter is "b" | "t" { "{letter}{rise}" } else { Text(letter) }
      answer = game.answer(typed) else panic("only quit ends the game")

      piece = next_piece(valley, line, letter, rise)
      expect answer.starts_with("Can't lay") == (piece is none)
      if piece is some(laid) {
        line.push(laid)
        expect answer.contains("At height {laid.height},") != is_at_summit(valley, line)
        expect answer.contains("SOLVED")
          == (is_at_summit(valley, line) and passes_above_itself(valley, line))
      } else if rng.below(4) == 0 {
        _ = game.answer("run")  // Whatever the line is like, it can be drawn and run.
        _ = game.answer("undo")
        _ = line.pop()
      }
    }
  }
}
