// Over Its Own Tail, a track-laying puzzle.
import ./atlas
import ./plan
import ./railway { Railway }

fn main() -> u8 {
  valley = atlas.valleys[0]
  Console.print(valley.name)
  Console.print(plan.draw(Railway.new(valley)))
  0
}
