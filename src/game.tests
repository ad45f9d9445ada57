import ./atlas
import ./puzzle { vet }
import ./samples { built, goat_line, goat_pass, plain, plain_line, readme, valley_of }

// The answer to the last of the lines, in a game on the plain and on a narrow ledge.
fn after(lines: [Str]) -> Text {
  var game = Game.new([plain(), Valley { ..valley_of([[5, 9]]), name: "Ledge" }]), answer = ""
  for line in lines { answer = game.answer(line) else "(quit)" }
  answer
}

test "laying track shows the stock and what fits next" {
  expect after(["s", "l b+2"]).ends_with("""
    In stock: 19 straights, 19 curves, 19 bridges, 20 tunnels.
    At height 7, heading north into B1 (ground 5). Fits: s l r b+2 b+1 b b-1
    """)
  expect after(["l s s"]).ends_with("heading north out of the valley. Nothing fits: try undo.")
}

test "the steepest falling bridge is among the moves that fit" {
  var game = Game.new(atlas.valleys)
  expect game.answer("s s l l s l") is some(view) and view.ends_with("Fits: b+1 b b-1")
}

test "a refusal says which rule is broken" {
  expect after(["b+3"]) == "Can't lay b+3: it would rise by 3, and the limit is 2."
  expect after(["t-3"]) == "Can't lay t-3: it would fall by 3, and the limit is 2."
  expect after(["b"]) == "Can't lay b: a bridge at 5 isn't above the ground, at 5."
  expect after(["t+"]) == "Can't lay t+1: a tunnel at 6 isn't below the ground, at 5."
  expect after(["s s l l l", "b+"])
    == "Can't lay b+1: the crossing would clear by 1, and it needs 2."
}

test "a refusal's numbers are each the right one" {
  var game = Game.new([Valley { ..plain(), max_grade: 3, clearance: 7, cars: 9 }])
  expect game.answer("b+4") == "Can't lay b+4: it would rise by 4, and the limit is 3."
  expect game.answer("b-1") == "Can't lay b-1: a bridge at 4 isn't above the ground, at 5."
  _ = game.answer("s s l l l")
  expect game.answer("t-2") == "Can't lay t-2: the crossing would clear by 2, and it needs 7."
}

test "pieces are laid up to the first that's refused" {
  expect after(["s s b s"]).starts_with(after(["s s"]))
  expect after(["s s b s"]).contains("\nLaid 2 of 4 pieces. Can't lay b: ")
}

test "a line with a typo lays nothing" {
  expect after(["s s \u{1b}x"]).starts_with("I don't understand ")
  expect not after(["s s \u{1b}x"]).contains("\u{1b}")
  expect after(["s s x", "plan"]) == after(["plan"])
}

test "undo and clear take track up" {
  expect after(["s s l", "undo"]) == "Took up 1 piece.\n\n{after(["s s"])}"
  expect after(["s s l", each("undo 3", "undo 9223372036854775807", "clear")])
    == "Took up 3 pieces.\n\n{after([""])}"
  expect after([each("undo", "clear")]) == "There's no track to take up."
}

test "raise and lower say where the piece now is, and then show what a blank line would" {
  expect after(["s b+1 b s", "raise b3"])
    == "Raised the bridge on B3 to 7.\n\n{after(["s b+2 b-1 s", ""])}"
  expect after(["t-1 s", "lower A3"]) == "Lowered the tunnel on A3 to 3.\n\n{after(["t-2 s", ""])}"
  expect after(["b+1 s l l l b+2 s l s s s", "raise A3"])
    == "Raised the bridge on A3 to 7.\n\n{after(["b+2 s l l l b+2 s l s s s", "run"])}"
}

test "a refused raise or lower is one line that says why, and changes nothing" {
  (line, typed, why) = each(
    ("s", "raise A3", "there's no bridge or tunnel there"),
    ("b+1", "lower Z99", "there's no bridge or tunnel there"),
    ("b+2", "raise A3", "it would rise by 3, and the limit is 2"),
    ("b+1 b+1 s", "raise B3", "the next piece would fall by 3, and the limit is 2"),
    ("t-1 t-1 s", "lower B3", "the next piece would rise by 3, and the limit is 2"),
    ("b+1", "lower A3", "a bridge at 5 isn't above the ground, at 5"),
    ("t-1", "raise A3", "a tunnel at 5 isn't below the ground, at 5"),
    (plain_line, "lower B3", "the crossing would clear by 1, and it needs 2"),
  )

  expect after([line, typed]) == "Can't {typed}: {why}."
  expect after([line, typed, "run"]) == after([line, "run"])
}

test "raise and lower reach only the valley that's being played" {
  expect after(["b+1", "next", "b+1", "raise A1", "valley 1"]) == after(["b+1", "plan"])
  expect after(["b+1", "next", "raise A3"]) == "Can't raise A3: there's no bridge or tunnel there."
}

test "each valley keeps its track" {
  expect after(["s", "next"]).starts_with("== Valley 2: Ledge ==")
  expect after(["s", "next", "s", "valley 1"]) == after(["s", "plan"])
  expect after(["next", "valleys"]) == "  1. Test Valley\n> 2. Ledge"
  expect after(["next", "next"]) == "There's no valley 3. The last is 2."
  expect after(["valley 0"]) == "There's no valley 0. The last is 2."
}

test "run works on an unfinished line, and by itself at the summit" {
  expect after(["run"]) == "There's no track to run on."
  expect after(["s", "run"]).ends_with("\nNOT YET: the track ends before the summit.")
  expect after([plain_line]) == after([plain_line, "run"])
  expect after([plain_line]).ends_with("its own last car.\nType next for the next valley.")
  expect after(["{plain_line} s"]).starts_with(after([plain_line]))
}

test "a valley is marked for as long as its line wins" {
  expect after([plain_line, "valleys"]) == "> 1. Test Valley (perfect)\n  2. Ledge"
  expect after([plain_line, "undo", "valleys"]) == "> 1. Test Valley\n  2. Ledge"
}

test "the game ends well only when every valley is solved" {
  var game = Game.new([Valley { ..plain(), cars: 5 }, plain()])
  _ = game.answer("next")
  expect game.answer(plain_line) is some(first) and first.ends_with("to see which are left.")
  _ = game.answer("valley 1")
  expect game.answer(plain_line) is some(second) and second.ends_with("Well done!")
  expect game.answer("valleys") == "> 1. Test Valley (solved)\n  2. Test Valley (perfect)"
}

test "reaching the summit without a tail crossing doesn't solve a valley" {
  var game = Game.new([plain(), plain()])
  expect game.answer("s s s r s l s") is some(first) and first.contains("never passes above")
  _ = game.answer("next")
  expect game.answer(plain_line) is some(second) and second.ends_with("to see which are left.")
  expect game.answer("valleys") == "  1. Test Valley\n> 2. Test Valley (perfect)"
}

test "a hint says what to type, and lays nothing" {
  var game = Game.new(atlas.valleys)
  opening = game.opening()
  expect game.answer("hint") == "The surveyor would lay: s"
  expect game.opening() == opening
  _ = game.answer("s s s")
  expect game.answer("hint") == "The surveyor sees no way to win from here. Try: undo 1"
}

test "a hint gives the number to take up, and says when there's nothing to do" {
  var game = Game.new(atlas.valleys)
  _ = game.answer("s s l l s l")
  expect game.answer("hint") == "The surveyor sees no way to win from here. Try: undo 2"
  expect after([plain_line, "hint"]) == "The surveyor has nothing to add: this line wins."
  expect after(["next", "hint"]) == "The surveyor finds that this valley can't be won."
}

test "each typo is explained" {
  expect after(["b+10"]) == `I can't read the slope in "b+10". Use one digit, as in b+1 or t-2.`
  expect after(["l+1"]) == `"l+1" can't have a slope: it follows the ground.`
  expect after(["undo 0"]) == "Say how many pieces to take up, as in: undo 3"
  expect after(["lower"]) == "Say which square, as in: lower C2"
  expect after(["valley x"]) == `I don't understand "x" here. Type help for the commands.`
}

test "plan, profile and run show the valley that's being played" {
  ledge = built(Valley { ..valley_of([[5, 9]]), name: "Ledge" }, [:straight])
  view = "{plan.draw(ledge)}\n\n{wording.status(ledge)}"
  expect after(["next", "s", "plan"]) == "{wording.briefing(2, ledge.valley)}\n\n{view}"
  expect after(["next", "s", "profile"]) == profile.draw(ledge)
  expect after(["next", "s", "run"]).starts_with("{view}\n\n{profile.draw(ledge)}\n\n")
}

test "looking, a refusal and a typo leave the track alone" {
  idle = each("plan", "profile", "run", "hint", "valleys", "help", "", "b+3", "x", "valley 3")
  expect after(["s s l", idle, "run"]) == after(["s s l", "run"])
}

test "help names every command" {
  word = each("undo", "clear", "plan", "profile", "run", "hint", "valleys", "quit")
  expect after(["help"]).contains("\n  {word} ")
  expect command.parse(word) succeeds
}

expect after(["help"]).contains("\n  raise SQUARE, lower SQUARE\n")
expect after(["help"]).contains("\n  load FILE ") and after(["help"]).contains("\n  save FILE ")
expect after(["help"]).contains("you get a warning first")

test "the file that help or the README shows is Goat Pass, and can be loaded as it stands" {
  page = each(after(["help"]), Text(readme))
  samples = page.split_text("\n\n").filter(block => block.contains("  ground "))
  expect samples.size == 1

  // In the help, the sample follows the words that introduce it.
  entries = valley_file.parse(samples[0].cut_text("in this order:\n").1 else samples[0])
  expect entries == valley_file.parse("{goat_pass}solution {goat_line}\ntrack s s")
  expect vet(entries[0]) succeeds
}

test "every example that the game gives can be typed as it stands" {
  answer = after([each("help", "undo x", "raise", "lower", "load", "save")])
  examples = answer.lines().filter_map(line => line.cut_text("as in: ").1)
  expect not examples.is_empty()
  for example in examples { expect command.parse(example) succeeds }
}
