import ./fixtures { finished_week }
import ./outlook
import ./solver { whole_week }

// Plays the week with the answer's names, and expects no other way to have taken fewer renames.
pub fn expect_perfect_score_is_right(plan: Village) {
  game = finished_week(plan)
  expect game.is_over() and game.renames_so_far() == plan.perfect_score()
  expect whole_week(game).par() == plan.perfect_score()
  expect outlook.after(plan, []) == plan.perfect_score()
}

test "each village's perfect score can be reached, and can't be beaten" {
  for plan in villages { expect_perfect_score_is_right(plan) }

  expect villages.map(plan => plan.perfect_score()) == [1, 2, 3, 2]
}

test "no two villages share a saved game" {
  expect Set.of(villages.map(plan => plan.id)).size == villages.size
}

expect villages.all(plan => plan.date() is none)
