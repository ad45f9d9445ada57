import ./atlas
import ./railway { Move }
import ./samples { built, moves_of, plain, valley_of }
import ./valley { Ground }

const pigtail: [Move] = [:straight, :tunnel(-1), :left, :left, :left, :bridge(2), :left]

test "the plan shows the ground, the track, its heights and where it's heading" {
  expect draw(built(plain(), pigtail)) == """
              A     B     C     D     E

     1        5     5     5     5     5
                     5     5
     2        5     ╭─────╮     5     5
         5     5    ║7/4  │5
     3  S─────────┄┄║┄┄───╯     5     5
                    ║5
     4        5     ╰──>  5     5     5

     5        5     5     5     5    ▲5
    """
}

test "a finished line stops at the summit, and the train can be shown on it" {
  valley = Valley { ..plain(), summit: Square { column: 2, row: 3 } }
  expect draw_with_train(built(valley, pigtail + [:straight]), 5) == """
              A     B     C     D     E

     1        5     5     5     5     5
                     5     5
     2        5     o─────o     5     5
         5     5    ║7/4  │5
     3  S─────────┄┄@┄┄───o     5     5
                    ║5     5
     4        5     ╰─────▲     5     5

     5        5     5     5     5     5
    """
}

test "the summit stays marked over a tunnel" {
  valley = Valley { ..plain(), summit: Square { column: 0, row: 2 } }
  expect draw(built(valley, [:tunnel(-1)])).contains("5   ▲ 4\n 3  S──┄┄┄┄┄┄>")
}

test "the summit's mark doesn't cover the heights of a crossing beside it" {
  moves = moves_of("r s b+2 l s l s s s r s t-1 t+2 r r s r b+2")
  expect draw(built(atlas.valleys[4], moves)).contains("""
                           14    15   ^20/14 16    18
     2        7    10     ╭─────────┄┄║┄┄┄┄▲┄┄┄───╮
    """)
}

test "a crossing's heights don't cover the next square's, however long they are" {
  valley = Valley { ..valley_of(List.filled(5, List<Ground>.filled(5, 99))), max_grade: 4 }
  drawing = draw(built(valley, [:straight, :bridge(1), :left, :left, :left, :bridge(4)]))
  expect drawing.contains("║103/100│99\n")
}
