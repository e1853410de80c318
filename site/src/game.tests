import ./fixtures { finished_hamlet, hamlet, signs_of }

fn on_tuesday() -> Game {
  var game = Game(hamlet())
  expect game.hang(signs_of("HEDGE LODGE OTTER"))
  expect game.finish_day(1)
  game
}

test "a game starts with the old signs up and their letters out of the box" {
  game = Game(hamlet())
  expect game.signs == signs_of("HEDGE LEDGE -")
  expect (game.stock.size(), game.spare_for(2).size(), game.spare_for(0).size()) == (21, 11, 16)
  expect game.renames_so_far() == 0
}

test "signs that need too many letters are refused" {
  var game = Game(hamlet())
  expect not game.hang(signs_of("HEDGE LEDGE LODGE"))
  expect game.hang(signs_of("HEDGE - LODGE"))
}

test "only a house that had a name this morning counts as renamed" {
  var game = Game(hamlet())
  expect game.hang(signs_of("HEDGE LEDGE OTTER")) and game.renames_today() == 0
  expect game.hang(signs_of("HEDGE LODGE ROBIN")) and game.renames_today() == 1
  expect game.hang(signs_of("LEDGE HEDGE ROBIN")) and game.renames_today() == 2
  expect game.hang(signs_of("HEDGE LEDGE ROBIN")) and game.renames_today() == 0
}

test "a day isn't won with a bare house or a pair of look-alikes" {
  var game = Game(hamlet())
  expect game.hang(signs_of(each("HEDGE ROBIN -", "HEDGE LEDGE OTTER")))
  expect not game.finish_day(1)
}

test "the next day brings houses, letters and hungrier snails" {
  game = on_tuesday()
  expect game.signs == signs_of("HEDGE LODGE OTTER -")
  expect (game.day(), game.stock.size(), Int(game.day_plan().appetite)) == (1, 26, 2)
  expect (game.renames_today(), game.renames_so_far()) == (0, 1)
}

test "yesterday's names can fail today, and the renames add up" {
  var game = on_tuesday()
  expect game.hang(signs_of("HEDGE LODGE OTTER APPLE"))
  expect not game.finish_day(1)
  expect game.hang(signs_of("HEDGE ROBIN OTTER APPLE"))
  expect game.finish_day(1) and game.is_over()
  expect game.renames_so_far() == 2

  // Nothing can change once the week is over.
  expect not game.hang(signs_of("HEDGE ROBIN OTTER -")) and not game.finish_day(0)
}

test "a gold stamp takes the fewest renames and no hint" {
  var game = Game(hamlet())
  expect game.hang(signs_of("HEDGE ROBIN OTTER"))
  expect game.report(1)?.is_gold() == true
  expect game.report(0)?.is_gold() == false
  game.note_hint()
  expect game.report(1)?.is_gold() == false
  expect game.finish_day(1) and not game.had_hint()
}

test "going back brings a day's own morning and box, with the signs that won it" {
  var game = finished_hamlet("HEDGE LODGE OTTER")
  expect game.go_back(1) and not game.is_over()
  expect game.morning == signs_of("HEDGE LODGE OTTER -")
  expect game.signs == signs_of("HEDGE ROBIN OTTER APPLE")
  expect game.reports == on_tuesday().reports and game.renames_so_far() == 2

  expect game.go_back(0)
  expect game.morning == signs_of("HEDGE LEDGE -") and game.signs == signs_of("HEDGE LODGE OTTER")
  expect game.stock == Game(hamlet()).stock and game.renames_so_far() == 1
  expect not game.hang(signs_of("HEDGE APPLE OTTER"))
}

test "only a day that was won can be gone back to" {
  var game = on_tuesday()
  expect not game.go_back(each(-1, 1, 2)) and game == on_tuesday()
}

test "a hint outlasts going back to its day or past it, and marks no other day" {
  var game = on_tuesday()
  game.note_hint()
  expect game.go_back(0) and not game.had_hint()
  expect game.finish_day(1) and game.had_hint()
  expect game.hang(signs_of("HEDGE ROBIN OTTER APPLE")) and game.finish_day(1)
  expect game.go_back(1) and game.finish_day(1)
  expect game.reports.map(report => report.is_gold()) == [true, false]
}

test "a week is still under way after going back to Monday's old signs" {
  var game = finished_hamlet("HEDGE LODGE OTTER")
  expect game.go_back(0) and game.hang(copy game.morning) and game.is_under_way()
  expect not Game(hamlet()).is_under_way()
}
