import ./samples { built, moves_of, plain, plain_line }

test "only a whole perfect line is a solution" {
  expect Solution.of(plain(), moves_of(plain_line)) is not none

  // These stop short, go on past the summit, break a rule, have no loop, and pass under the tail.
  typed = each(
    "",
    "s s l l l b+2 s l s s",
    "{plain_line} s",
    "s b",
    "s s s r s l s",
    "s s l l l t-2 s l s s s",
  )
  expect Solution.of(plain(), moves_of(typed)) is none
}

// This line wins, above the fourth car.
expect Solution.of(Valley { ..plain(), cars: 5 }, moves_of(plain_line)) is none

test "track follows a solution until a piece differs, and only in the solution's valley" {
  solution = Solution.of(plain(), moves_of(plain_line)) else panic("the line is perfect")
  expect solution.is_followed_by(built(plain(), moves_of(each("", "s s l", plain_line))))
  expect not solution.is_followed_by(built(plain(), moves_of(each("l", "s s r", "s b+1 l"))))
  expect not solution.is_followed_by(built(Valley { ..plain(), cars: 5 }, [:straight]))
}
