import ./fixtures { hamlet, signs_of }
import ./progress { Progress }

fn resumed(saved: SavedGame) -> Game { saved.replay(hamlet()) }

test "a save can't skip a day that wasn't won" {
  day = SavedDay { signs: ["HEDGE", "LEDGE", "OTTER"], par: 1, had_hint: false }
  expect resumed(SavedGame { days: [day, day, day] }).reports.is_empty()
}

test "a save can't hang a made-up name, or use letters that aren't there" {
  expect resumed(SavedGame { signs: ["HEDGE", "LEDGE", "RRTTO"] }).signs
    == signs_of("HEDGE LEDGE -")
  expect resumed(SavedGame { signs: ["JAZZY", "LEDGE", "OTTER"] }).signs
    == signs_of("HEDGE LEDGE -")
}

test "a game that was saved before players could go back opens, with its hints" {
  text = `{"last_village": "hamlet", "best_scores": {"hamlet": 2}, "games": {"hamlet": {"days": [{"signs": ["HEDGE", "LODGE", "OTTER"], "par": 1, "had_hint": false}], "signs": ["HEDGE", "ROBIN", "OTTER", ""], "had_hint": true}}}`
  var game = json.decode<Progress>(text).resume(hamlet())
  expect game.signs == signs_of("HEDGE ROBIN OTTER -") and game.reports[0].is_gold()
  expect game.go_back(0) and game.hints == [false, true]
}

test "a damaged save from then has no hints for the days that are dropped" {
  day = SavedDay { signs: ["HEDGE", "LEDGE", "OTTER"], par: 1, had_hint: each(true, false) }

  expect resumed(SavedGame { days: [day], had_hint: true }).hints == [day.had_hint]
}

test "a save can't have hints for more days than the week has" {
  expect resumed(SavedGame { hints: [false, true, true] }).hints == [false, true]
}
