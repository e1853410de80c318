import ./fixtures { finished_hamlet, hamlet, signs_of }

type House = Int where 0 <= it < 4
type Word = Int where 0 <= it < 7
type Par = Int where 0 <= it <= 10
type Move = hang(House, Word) | hint | finish(Par) | win_with_answer(Par) | go_back(Bool)

const words = signs_of("HEDGE LEDGE LODGE OTTER ROBIN APPLE -")

test "any game comes back just as it was saved" (moves: List<Move>) {
  var game = Game(hamlet())
  for move in moves {
    match move {
      :hang(house, word) => _ = game.hang(game.signs_with(house % game.signs.size, words[word]))
      :hint => game.note_hint()
      :go_back(is_tuesday) => _ = game.go_back(Int(is_tuesday))
      :finish(par) => _ = game.finish_day(par)
      :win_with_answer(par) => {
        _ = game.hang(village.hung(hamlet().answer, game.signs.size))
        _ = game.finish_day(par)
      }
    }
  }

  var progress = Progress {}
  progress.save(game)
  expect json.decode<Progress>(json.encode(progress)).resume(hamlet()) == game
}

fn resumed(saved: SavedGame) -> Game {
  var progress = Progress {}
  progress.games["hamlet"] = saved
  progress.resume(hamlet())
}

test "a save can't skip a day that wasn't won" {
  day = SavedDay { signs: ["HEDGE", "LEDGE", "OTTER"], par: 1, had_hint: false }
  expect resumed(SavedGame { days: [day, day, day] }).reports.is_empty()
}

test "a save can't hang a made-up name, or use letters that aren't there" {
  expect resumed(SavedGame { signs: ["HEDGE", "LEDGE", "RRTTO"] }).signs
    == signs_of("HEDGE LEDGE -")
  expect resumed(SavedGame { signs: ["JAZZY", "LEDGE", "OTTER"] }).signs
    == signs_of("HEDGE LEDGE -")
}

test "a game that was saved before players could go back opens, with its hints" {
  text = `{"last_village": "hamlet", "best_scores": {"hamlet": 2}, "games": {"hamlet": {"days": [{"signs": ["HEDGE", "LODGE", "OTTER"], "par": 1, "had_hint": false}], "signs": ["HEDGE", "ROBIN", "OTTER", ""], "had_hint": true}}}`
  var game = json.decode<Progress>(text).resume(hamlet())
  expect game.signs == signs_of("HEDGE ROBIN OTTER -") and game.reports[0].is_gold()
  expect game.go_back(0) and game.hints == [false, true]
}

test "a damaged save from then has no hints for the days that are dropped" {
  day = SavedDay { signs: ["HEDGE", "LEDGE", "OTTER"], par: 1, had_hint: each(true, false) }
  expect resumed(SavedGame { days: [day], had_hint: true }).hints == [day.had_hint]
}

test "a save can't have hints for more days than the week has" {
  expect resumed(SavedGame { hints: [false, true, true] }).hints == [false, true]
}

test "the best score is the lowest of any finished week" {
  var progress = Progress {}
  progress.save(Game(hamlet()))
  expect progress.best_scores.is_empty()
  progress.save(finished_hamlet("HEDGE LODGE OTTER"))
  expect progress.best_scores.get("hamlet") == 2
  progress.save(finished_hamlet("HEDGE ROBIN OTTER"))
  progress.save(finished_hamlet("HEDGE LODGE OTTER"))
  progress.save(Game(hamlet()))
  expect progress.best_scores.get("hamlet") == 1
}
