import ./county { expect_perfect_score_is_right }
import ./fixtures { daily_village, date_of, follow_to_the_end }
import ./game { Game }

test "a date always gives the same village, and the next gives another" {
  expect daily_village("2027-01-09") == daily_village("2027-01-09")
  expect daily_village("2027-01-09").answer != daily_village("2027-01-10").answer
}

// A change to the list or the generator would give players who have started a date another village.
test "a date's village stays as it was" {
  plan = daily_village("2027-01-09")
  expect (plan.id, plan.title) == ("2027-01-09", "Middle Sogworth")
  expect plan.old_signs == names.listed("PLAID PLAIT")
  expect plan.answer == names.listed("PLAID TIDAL NAIAD PANDA TALON POINT ATOLL FLOAT")
  expect plan.days.map(day => day.letters)
    == ["AADIILLPPTAAAADDDINNTOPPNADNP", "LLNAP", "IOTATA", "LONN", "FLOT"].map(
      it => letter_box.letters_of(it)
    )
}

test "every date of the coming years has a village, with a saved game of its own" {
  set_time_limit(120s)
  first = date_of("2027-01-01")
  var ids = Set.of(county.villages.map(plan => plan.id))
  for days in 0..3 * 365 {
    plan = village_for(first.plus_days(days) else panic("that's a date"))
    expect not ids.has(plan.id)
    ids.add(plan.id)
    expect_perfect_score_is_right(plan)
  }
}

test "any date's village can be played to its end" (date: Date) {
  plan = village_for(date)
  expect plan.date() == date
  expect_perfect_score_is_right(plan)
  var game = Game(plan)
  follow_to_the_end(edit game)
}
