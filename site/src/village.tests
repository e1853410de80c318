import ./fixtures { hamlet }
import ./letter_box { letters_of }

fn plays_with(days: [Day]) -> Bool { is_playable(hamlet().old_signs, days, hamlet().answer) }

test "a village can't be short of the letters for its answer" {
  var days = copy hamlet().days
  expect plays_with(days)
  days[1].letters = letters_of("APLE")
  expect not plays_with(days)
}

test "a village's answer has to survive the snails" {
  var days = copy hamlet().days
  days[1].appetite = 4
  expect not plays_with(days)
}

test "a village never shrinks, and has at least one day" {
  var days = copy hamlet().days
  days[1].houses = 2
  expect not plays_with(days)
  expect not plays_with([])
}

test "the old signs are made from the first day's letters" {
  expect not is_playable(names.listed("HEDGE WEDGE"), hamlet().days, hamlet().answer)
}

test "no two old signs are the same" {
  var days = copy hamlet().days
  days[0].letters += letters_of("H")
  expect plays_with(days) and not is_playable(names.listed("HEDGE HEDGE"), days, hamlet().answer)
}
