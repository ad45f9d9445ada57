import ./grid { Square }
import ./railway { Move }
import ./samples { built, plain, valley_of }
import ./valley { Valley }

test "the profile shows slopes, tunnels, bridges and the other level of a crossing" {
  valley = Valley { ..plain(), summit: Square { column: 1, row: 3 } }
  moves: [Move] = [:straight, :tunnel(-2), :left, :left, :left, :bridge(2), :straight]
  expect draw(built(valley, moves)) == """
      7        x          ╭══╮
      6                   │╎ │
      5 ──────╮  ╭────────╯╎ ╰──▲
      4 ░░░░░░│░░│░░░░░░░░░░░░░░
      3 ░░░░░░╰┄┄╯░░░░░░░░░x░░░░
        ░░░░░░░░░░░░░░░░░░░░░░░░
         S  A3 B3 C3 C2 B2 B3 B4
    """
}

test "with no track, it shows the station and how high the summit is" {
  expect draw(Railway.new(valley_of([[0, 2]]))) == """
      2       ▲
      1
      0 ───
        ░░░
         S
    """
}

test "a tunnel may go below height 0" {
  expect draw(built(valley_of([[0, 0]]), [:tunnel(-1)])) == """
      0 ───╮     ▲
     -1 ░░░╰┄┄
        ░░░░░░
         S  A1
    """
}
