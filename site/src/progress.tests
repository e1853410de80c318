import ./fixtures { finished_hamlet, hamlet, signs_of }

type House = Int where 0 <= it < 4
type Word = Int where 0 <= it < 7
type Par = Int where 0 <= it <= 10
type GameMove = hang(House, Word) | hint | finish(Par) | win_with_answer(Par) | go_back(Bool)

const words = signs_of("HEDGE LEDGE LODGE OTTER ROBIN APPLE -")

test "any game comes back just as it was saved" (moves: List<GameMove>) {
  var game = Game(hamlet())
  for move in moves {
    match move {
      :hang(house, word) => _ = game.hang(game.signs_with(house % game.signs.size, words[word]))
      :hint => game.note_hint()
      :go_back(is_tuesday) => _ = game.go_back(Int(is_tuesday))
      :finish(par) => _ = game.finish_day(par)
      :win_with_answer(par) => {
        _ = game.hang(village.hung(hamlet().answer, game.signs.size))
        _ = game.finish_day(par)
      }
    }
  }

  var progress = Progress {}
  progress.save(game)
  expect json.decode<Progress>(json.encode(progress)).resume(hamlet()) == game
}

test "the best score is the lowest of any finished week" {
  var progress = Progress {}
  progress.save(Game(hamlet()))
  expect progress.best_scores.is_empty()
  progress.save(finished_hamlet("HEDGE LODGE OTTER"))
  expect progress.best_scores.get("hamlet") == 2
  progress.save(finished_hamlet("HEDGE ROBIN OTTER"))
  progress.save(finished_hamlet("HEDGE LODGE OTTER"))
  progress.save(Game(hamlet()))
  expect progress.best_scores.get("hamlet") == 1
}
