// Loads files into a game and saves it, on a fake disk.
import file_details
import io
import system { FakeDisk }
import ./atlas
import ./command
import ./game { Game }
import ./railway { Move, Shift }
import ./samples { ask, goat_line, goat_pass, old_quarry }

with Fs, Disk, FileInfo, FileControl = FakeDisk.new()

fn load(edit game: Game, contents: Str) -> Text {
  Fs.files["f"] = copy contents.bytes
  ask(edit game, "load f")
}

fn game_after_loading(contents: Str) -> Game {
  var game = Game.new(atlas.valleys)
  expect load(edit game, contents).starts_with("Loaded ")
  game
}

// Games may differ in the files that they've used, and still be the same to play.
fn plays_the_same(first: Game, second: Game) -> Bool {
  first.puzzles == second.puzzles and first.current == second.current
}

// The lines of the list that follow the built-in valleys.
fn added(edit game: Game) -> Text { ask(edit game, "valleys").lines()[8..].join("\n") }

fn numbered_goats(count: Int) -> Text {
  List.filled_by(count, at => goat_pass.replace("Goat Pass", "Goats {at}")).join("")
}

test "a load goes to the file's first unsolved valley, or else its first" {
  var game = Game.new(atlas.valleys)
  answer = load(edit game, "{goat_pass}track {goat_line}\n{old_quarry}")
  expect added(edit game) == "  9. Goat Pass (perfect)\n> 10. Old Quarry"
  expect answer == "Loaded 2 valleys from f.\n\n{ask(edit game, "valley 10")}"

  // It's the file's order that counts. Track that stays counts too, and so does any win.
  _ = ask(edit game, "s t+1 l l l b l s l s")
  _ = load(edit game, goat_pass + old_quarry)
  expect added(edit game) == "> 9. Goat Pass (perfect)\n  10. Old Quarry (solved)"
  _ = load(edit game, old_quarry + goat_pass)
  expect added(edit game) == "  9. Goat Pass (perfect)\n> 10. Old Quarry (solved)"
}

test "old track stays only if the file has no track line and the valley is unchanged" {
  (again, track) = each(
    (goat_pass, "s s l"),
    ("{goat_pass}solution {goat_line}", "s s l"),
    ("{goat_pass}track", ""),
    ("{goat_pass}track l", "l"),
    (goat_pass.replace("the goats", "the kids"), ""),
    (goat_pass.replace("1 3 3 4", "2 3 3 4"), ""),
  )

  var game = game_after_loading("{goat_pass}track s s l\n{old_quarry}track s")
  _ = load(edit game, again)
  var expected = game_after_loading("{again}\n{old_quarry}track s")
  _ = ask(edit expected, "clear")
  _ = ask(edit expected, track)
  expect game == expected
}

test "a refusal is one line, and changes nothing" {
  renamed = goat_pass.replace("Goat Pass", "Ore Road")
  (last, why) = each(
    (renamed, "Ore Road differs from the built-in valley"),
    (goat_pass.replace("0 0 1 5", "0 0 1 4"), "Goat Pass can be climbed head on"),
    ("{goat_pass}solution s", "Goat Pass has a solution that isn't a perfect line"),
    (goat_pass.replace("cars 4", "cars 6") + renamed, "Goat Pass has no perfect line"),
    (
      "{goat_pass}track s s b+2",
      "Goat Pass has track that fails at piece 3: it would rise by 2, and the limit is 1",
    ),
    (
      "{renamed}valley Late\nstory Form comes first.\ngrade 0",
      "line 27: expected grade, then a number from 1 to 9",
    ),
  )

  var game = game_after_loading("{goat_pass}track s")
  before = game
  expect load(edit game, "{old_quarry}track s\n{last}") == "Can't load f: {why}."
  expect game == before
}

test "a file that can't be read is refused" {
  var game = Game.new(atlas.valleys)
  expect ask(edit game, "load no\u{1b}ne")
    == "Can't load no\u{fffd}ne: there's no such file or folder."
  expect ask(edit game, "load .") == "Can't load .: it's a folder."
  expect ask(edit game, "load") == "Say which file, as in: load valleys.txt"
  expect game == Game.new(atlas.valleys)
}

test "a file may have 2 MB" {
  var game = Game.new(atlas.valleys)
  full = goat_pass.pad_end(2_097_152, '#')
  expect load(edit game, "{full}#") == "Can't load f: it's larger than 2 MB."
  expect load(edit game, full).starts_with("Loaded 1 valley from f.")
}

test "the game may have 99 valleys, and a name that's listed takes no more room" {
  var game = game_after_loading(numbered_goats(90))
  before = game
  expect load(edit game, goat_pass + old_quarry)
    == "Can't load f: the game would have 100 valleys, and the limit is 99."
  expect game == before
  expect load(edit game, goat_pass + numbered_goats(90))
    .starts_with("Loaded 91 valleys from f.\n\n== Valley 99: Goat Pass ==")
}

test "hints follow the solution that was loaded last" {
  // With a spare curve, the line can end on one. The surveyor's own ends with a straight.
  roomy = goat_pass.replace("stock 4 5", "stock 4 6")
  var game = game_after_loading("{roomy}solution s s l l l b+1 l s l r\ntrack s s l l l b+1 l s l")
  expect ask(edit game, "hint") == "The surveyor would lay: r"
  _ = load(edit game, roomy)
  expect ask(edit game, "hint") == "The surveyor would lay: s"
}

test "a save has every valley, with any solution and always a track line" {
  var game =
    game_after_loading("{goat_pass}SOLUTION {goat_line.replace("b+1", "bridge+")}\n{old_quarry}")
  _ = ask(edit game, "s s")
  before = game
  expect ask(edit game, "save My Game") == "Saved 10 valleys to My Game."
  expect plays_the_same(game, before)

  saved = io.read_text("My Game")
  expect saved.starts_with("valley Pigtail Knoll\n") and saved.count("\ntrack\n") == 9
  expect saved.ends_with("\n\n{goat_pass}solution {goat_line}\ntrack s s\n\n{old_quarry}track\n")
}

type Step =
  | lay(Move)
  | hint
  | undo
  | shift(Shift)
  | go_to(u8)
  | load(is_changed: Bool, has_solution: Bool, has_track: Bool)

test "whatever was played and loaded, a save loads in a new game as the same game" (
  steps: List<Step>,
) {
  var game = game_after_loading(old_quarry)
  for step in steps {
    _ = match step {
      :lay(move) => ask(edit game, command.spell(move))
      :hint => {
        advice = ask(edit game, "hint")
        ask(edit game, advice.cut_last(':').1 else "")
      }
      :undo => ask(edit game, "undo")
      :shift(shift) => {
        // Early bridges and tunnels are on these squares.
        ["A2", "B2", "A3", "B3"].map(square => ask(edit game, "{shift.name} {square}")).join("")
      }
      :go_to(number) => ask(edit game, "valley {number % 11}")
      :load(is_changed, has_solution, has_track) => {
        var text = goat_pass.replace("stock 4", if is_changed { "stock 6" } else { "stock 4" })
        if has_solution { text += "solution {goat_line}\n" }
        if has_track { text += "track s s l l l b+1\n" }
        load(edit game, text)
      }
    }
  }

  expect ask(edit game, "save g").starts_with("Saved ")
  var fresh = Game.new(atlas.valleys)
  expect ask(edit fresh, "load g").starts_with("Loaded ")
  expect ask(edit fresh, "valley 1") == ask(edit game, "valley 1")
  expect plays_the_same(fresh, game)
}

test "a save that's refused says why, and leaves the file as it was" {
  var game = Game.new(atlas.valleys)
  io.save("g", "old")
  expect ask(edit game, "save none/g") == "Can't save none/g: there's no such file or folder."
  expect ask(edit game, "save g/") == "Can't save g/: that isn't a name that a file can have."
  Fs.free_bytes = 100
  expect ask(edit game, "save g") == "Can't save g: it already exists. Save again to replace it."
  expect ask(edit game, "save g") == "Can't save g: the disk is full."
  Fs.denied = ["g"]
  expect ask(edit game, "save g") == "Can't save g: permission is denied."
  Fs.denied = []
  expect io.read_text("g") == "old"
}

test "wherever the disk fails, the answer says which file is there" {
  var game = Game.new(atlas.valleys)
  _ = ask(edit game, "save new")
  if each(false, true) {
    io.save("g", "old")
    expect ask(edit game, "save g").ends_with("Save again to replace it.")
  }

  before = Fs.files.get("g")
  Fs.failing_changes = [each(0..12)]
  answer = ask(edit game, "save g")
  expect Fs.files.get("g")
    == if answer.starts_with("Saved ") { Fs.files.get("new") } else { before }
}

// Three names of one file, and one of another.
table Name | typed: Str | file: Str {
  plain    | "w"        | "w"
  dotted   | "./w"      | "w"
  linked   | "link"     | "w"
  other    | "W"        | "W"
}

type FileStep =
  | new_game
  | play
  | load(Name)
  | save(Name)
  | save_on_full_disk(Name)
  | write_elsewhere(Name, is_valley: Bool)
  | remove_elsewhere(Name)

test "a game replaces a file only under a name that it has loaded, saved or warned of" (
  steps: List<FileStep>,
) {
  file_details.make_symlink("w", "link")
  var game = Game.new(atlas.valleys), seen = Set<Name>()
  for step in steps {
    var expected_files = copy Fs.files
    match step {
      :new_game => {
        game = Game.new(atlas.valleys)
        seen = Set()
      }
      :play => _ = ask(edit game, "s")
      :load(name) => if ask(edit game, "load {name.typed}").starts_with("Loaded ") {
        seen.add(name)
      }
      :save(name) | :save_on_full_disk(name) => {
        Fs.free_bytes = if step is :save(_) { 1_000_000 } else { 0 }
        view = game.opening()
        answer = ask(edit game, "save {name.typed}")
        expect game.opening() == view
        if expected_files.has(name.file) and not seen.has(name) {
          expect answer == "Can't save {name.typed}: it already exists. Save again to replace it."
          seen.add(name)
        } else if step is :save(_) {
          expect answer.starts_with("Saved ")
          expect Fs.files[name.file].starts_with("valley Pigtail Knoll\n")
          expected_files[name.file] = Fs.files[name.file]
          seen.add(name)
        } else if answer.starts_with("Saved ") {
          // The file needed no change.
          expect Fs.files[name.file].starts_with("valley Pigtail Knoll\n")
        } else {
          expect answer == "Can't save {name.typed}: the disk is full."
        }
      }
      :write_elsewhere(name, is_valley) => {
        expected_files[name.file] = copy (if is_valley { goat_pass } else { "" }).bytes
        Fs.files[name.file] = expected_files[name.file]
      }
      :remove_elsewhere(name) => {
        _ = expected_files.swap_remove(name.file)
        io.remove("./{name.file}")
      }
    }

    expect Fs.files == expected_files
  }
}

test "a pipe or a device is never read or written, by any name, even one that the game knows" {
  file_details.make_pipe("pipe", 0o600)
  file_details.make_pipe("/dev/pipe", 0o600)
  Fs.files["/dev/tape"] = copy goat_pass.bytes
  target: Path = each("/dev/tape", "/dev/null", "pipe", "/dev/pipe")

  // The file that the game has loaded becomes a link.
  var game = game_after_loading(old_quarry)
  io.remove("f")
  file_details.make_symlink(target, "f")
  file_details.make_symlink(target, "link")

  typed = "{each("load", "save")} {each(target.display(), "link", "f")}"
  before = game
  expect ask(edit game, typed) == "Can't {typed}: it isn't an ordinary file."
  expect game == before and Fs.files["/dev/tape"] == goat_pass.bytes
}

test "a link to an ordinary file loads, but the file doesn't as a folder" {
  var game = game_after_loading(goat_pass)
  file_details.make_symlink("f", "link")
  expect ask(edit game, "load link").starts_with("Loaded 1 valley from link.")
  typed = each("load f/", "load f/.", "load link/")
  expect ask(edit game, typed) == "Can't {typed}: there's no such file or folder."
}

// What may be in the way of the file d/f, and the true reason for each refusal.
table Obstacle   | for_load: Str                        | for_save: Str {
  no_folder      | "there's no such file or folder"     | "there's no such file or folder"
  file_as_folder | "there's no such file or folder"     | "there's no such file or folder"
  folder         | "it's a folder"                      | "it's a folder"
  pipe           | "it isn't an ordinary file"          | "it isn't an ordinary file"
  link_to_itself | "it's a link that can't be followed" | "it's a link that can't be followed"
  closed_folder  | "permission is denied"               | "permission is denied"
  size_limit     | "there's no such file or folder"     | "the system won't allow a file that large"
  full_disk      | "there's no such file or folder"     | "the disk is full"
}

fn Obstacle.set_up(self) {
  match self {
    :no_folder => io.remove("d")
    :file_as_folder => {
      io.remove("d")
      io.save("d", "")
    }
    :folder => io.make_folders("d/f")
    :pipe => file_details.make_pipe("d/f", 0o600)
    :link_to_itself => file_details.make_symlink("f", "d/f")
    :closed_folder => file_details.chmod("d", 0)
    :size_limit => Fs.max_file_size = 1024
    :full_disk => Fs.free_bytes = 1024
  }
}

test "whatever is in the way of a load or a save, that's the reason given" {
  var game = Game.new(atlas.valleys)
  io.make_folders("d")
  is_known = each(false, true)
  if is_known {
    expect ask(edit game, "save d/f").starts_with("Saved ")
    io.remove("d/f")
  }

  obstacle = each(Obstacle.all)
  obstacle.set_up()
  before = game
  expect ask(edit game, "save d/f") == "Can't save d/f: {obstacle.for_save}."
  expect ask(edit game, "load d/f") == "Can't load d/f: {obstacle.for_load}."
  expect game == before
}
