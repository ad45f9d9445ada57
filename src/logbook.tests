import ./grid { Square }
import ./railway { Move }
import ./samples { built, plain }

fn story(crossing: Move, cars: Int) -> Text {
  valley = Valley { ..plain(), cars, summit: Square { column: 1, row: 3 } }
  railway = built(valley, [:straight, :straight, :left, :left, :left, crossing, :straight])
  tell(railway, train.run(railway))
}

test "a perfect run is logged piece by piece, and photographed" {
  expect story(:bridge(2), 4).starts_with("""
    The train sets off (@ is the engine, o a car).
      A3 straight  5  @......
      B3 straight  5  o@.....
      C3 curve     5  oo@....
      C2 curve     5  ooo@...
      B2 curve     5  oooo@..
      B3 bridge    7  .oooo@.  passes 2 above its last car!
      B4 straight  5  ..oooo@

    The owner's photograph, taken over B3:
    """)
  expect story(:bridge(2), 4).ends_with("perfect line: the engine passes above its own last car.")
}

test "a shorter loop wins, but isn't perfect" {
  expect story(:bridge(2), 6).contains("\nSOLVED: the engine passes above car 4 of 6.\n")
}

test "a crossing that doesn't count says why" {
  expect story(:bridge(2), 3).contains("..ooo@.  crosses empty track: a loop of 4\n")
  expect story(:tunnel(-2), 4).contains(".oooo@.  passes 2 below its last car\n")
  expect each(story(:bridge(2), 3), story(:tunnel(-2), 4))
    .contains("\nNOT YET: the train reaches the summit, but never passes above its own tail.\n")
}
