// Over Its Own Tail, a track-laying puzzle.
import ./atlas

fn main() -> u8 {
  valley = atlas.valleys[0]
  Console.print(valley.name)
  for row in valley.ground { Console.print(row.map(height => "{height}").join(" ")) }
  0
}
