import ./county { expect_perfect_score_is_right }
import ./game { Game }
import ./hints { follow_hints }

fn on(text: Str) -> Village { village_for(Date.parse(text) else panic("that's a date")) }

test "a date always gives the same village, and the next gives another" {
  expect on("2027-01-09") == on("2027-01-09")
  expect on("2027-01-09").answer != on("2027-01-10").answer
}

test "any date's village can be played to its end" (date: Date) {
  plan = village_for(date)
  expect_perfect_score_is_right(plan)
  var game = Game(plan)
  while not game.is_over() { follow_hints(edit game) }
}
