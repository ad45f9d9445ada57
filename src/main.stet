// Over Its Own Tail, a track-laying puzzle. It answers each line of standard input.
import cli
import io
import system
import ./atlas
import ./game { Game }

const program = "over-its-own-tail"

// Lay a mountain railway whose engine passes above its own tail. Type help in the game.
data Options {}

Options is cli.Cli

fn play() {
  var game = Game.new(atlas.valleys), input = io.stdin()
  Console.print("OVER ITS OWN TAIL\nLay pieces by typing a line such as: s s l")
  Console.print("Type help for the pieces and the commands.\n\n{game.opening()}\n")
  while input.read_line() is some(line) {
    answer = game.answer(line.utf8_lossy()) else return
    Console.print("{answer}\n")
  }
}

fn main() -> u8 {
  _ = cli.read<Options>(program) catch e { return cli.report(e) }
  play() catch e { return io.report(1, "{system.unquoted_line(program)}: {e}") }
  0
}
