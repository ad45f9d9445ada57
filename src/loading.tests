// Loads files into a game, on a fake disk.
import system { FakeDisk }
import ./atlas
import ./game { Game }
import ./samples { goat_line, goat_pass, old_quarry }

with Fs, Disk, FileInfo, FileControl = FakeDisk.new()

fn ask(edit game: Game, typed: Str) -> Text {
  game.answer(typed) else panic("only quit ends the game")
}

fn load(edit game: Game, contents: Str) -> Text {
  Fs.files["f"] = copy contents.bytes
  ask(edit game, "load f")
}

fn game_with(contents: Str) -> Game {
  var game = Game.new(atlas.valleys)
  expect load(edit game, contents).starts_with("Loaded ")
  game
}

// The lines of the list that follow the built-in valleys.
fn added(edit game: Game) -> Text { ask(edit game, "valleys").lines()[8..].join("\n") }

fn numbered_goats(count: Int) -> Text {
  List.filled_by(count, at => goat_pass.replace("Goat Pass", "Goats {at}")).join("")
}

test "a load goes to the file's first unsolved valley, or else its first" {
  var game = Game.new(atlas.valleys)
  answer = load(edit game, "{goat_pass}track {goat_line}\n{old_quarry}")
  expect added(edit game) == "  9. Goat Pass (perfect)\n> 10. Old Quarry"
  expect answer == "Loaded 2 valleys from f.\n\n{ask(edit game, "valley 10")}"

  // It's the file's order that counts. Track that stays counts too, and so does any win.
  _ = ask(edit game, "s t+1 l l l b l s l s")
  _ = load(edit game, goat_pass + old_quarry)
  expect added(edit game) == "> 9. Goat Pass (perfect)\n  10. Old Quarry (solved)"
  _ = load(edit game, old_quarry + goat_pass)
  expect added(edit game) == "  9. Goat Pass (perfect)\n> 10. Old Quarry (solved)"
}

test "old track stays only if the file has no track line and the valley is unchanged" {
  (again, track) = each(
    (goat_pass, "s s l"),
    ("{goat_pass}solution {goat_line}", "s s l"),
    ("{goat_pass}track", ""),
    ("{goat_pass}track l", "l"),
    (goat_pass.replace("the goats", "the kids"), ""),
    (goat_pass.replace("1 4 3 5", "1 4 3 6"), ""),
  )

  var game = game_with("{goat_pass}track s s l\n{old_quarry}track s")
  _ = load(edit game, again)
  var expected = game_with("{again}\n{old_quarry}track s")
  _ = ask(edit expected, "clear")
  _ = ask(edit expected, track)
  expect game == expected
}

test "a refusal is one line, and changes nothing" {
  renamed = goat_pass.replace("Goat Pass", "Ore Road")
  (last, why) = each(
    (renamed, "Ore Road differs from the built-in valley"),
    (goat_pass.replace("0 0 1 5", "0 0 1 4"), "Goat Pass can be climbed head on"),
    ("{goat_pass}solution s", "Goat Pass has a solution that isn't a perfect line"),
    (goat_pass.replace("cars 4", "cars 6") + renamed, "Goat Pass has no perfect line"),
    (
      "{goat_pass}track s s b+2",
      "Goat Pass has track that fails at piece 3: it would rise by 2, and the limit is 1",
    ),
    (
      "{renamed}valley Late\nstory Form comes first.\ngrade 0",
      "line 28: expected grade, then a number from 1 to 9",
    ),
  )

  var game = game_with("{goat_pass}track s")
  before = game
  expect load(edit game, "{old_quarry}track s\n{last}") == "Can't load f: {why}."
  expect game == before
}

test "a file that can't be read is refused" {
  var game = Game.new(atlas.valleys)
  expect ask(edit game, "load no\u{1b}ne")
    == "Can't load no\u{fffd}ne: there's no such file or folder."
  expect ask(edit game, "load .") == "Can't load .: it's a folder."
  expect ask(edit game, "load") == "Say which file, as in: load valleys.txt"
  expect game == Game.new(atlas.valleys)
}

test "a file may have 2 MB" {
  var game = Game.new(atlas.valleys)
  full = goat_pass.pad_end(2_097_152, '#')
  expect load(edit game, "{full}#") == "Can't load f: it's larger than 2 MB."
  expect load(edit game, full).starts_with("Loaded 1 valley from f.")
}

test "the game may have 99 valleys, and a name that's listed takes no more room" {
  var game = game_with(numbered_goats(90))
  before = game
  expect load(edit game, goat_pass + old_quarry)
    == "Can't load f: the game would have 100 valleys, and the limit is 99."
  expect game == before
  expect load(edit game, goat_pass + numbered_goats(90))
    .starts_with("Loaded 91 valleys from f.\n\n== Valley 99: Goat Pass ==")
}

test "hints follow the solution that was loaded last" {
  // With a spare curve, the line can end on one. The surveyor's own ends with a straight.
  roomy = goat_pass.replace("stock 4 5", "stock 4 6")
  var game = game_with("{roomy}solution s s l l l b+1 l s l r\ntrack s s l l l b+1 l s l")
  expect ask(edit game, "hint") == "The surveyor would lay: r"
  _ = load(edit game, roomy)
  expect ask(edit game, "hint") == "The surveyor would lay: s"
}
