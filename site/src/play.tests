import test_tabs { BrowserTab, css }
import ./county
import ./game { Game }
import ./helpers { figures, open_game, send_mail, speech, store, stored }
import ./solver { Puzzle }
import ./village
import ./wording

with test_tabs

// Finishes a won day on the page and by the rules, and expects the same par and stamp from both.
fn finish_both(tab: BrowserTab, edit game: Game) {
  fewest = Puzzle.of(game).par()
  renames = game.renames_today()
  store(tab, game)
  expect figures(tab)[2] == "{renames} (par {fewest})"
  expect fewest == 0 or speech(tab).ends_with("done with {wording.counted(fewest, "rename")}.")
  send_mail(tab)
  expect tab.count(css(".outcome .stamp.gold")) == Int(renames == fewest)
  expect speech(tab).contains("couldn’t have been done with fewer") == (renames == fewest)
  tab.click(css(".desk .toolbar .primary"))
  expect game.finish_day(fewest)
  expect stored(tab, game.village) == game
}

// The answer renames early, which is over par on some days. The search renames as late as it can.
test "each day of each village is shown, stamped and saved with its true par" {
  set_time_limit(240s)
  number = each(0..4)
  chosen = county.villages[number]
  knows_answer = number % 2 == 0
  var game = Game(chosen)
  tab = open_game(game)
  while not game.is_over() {
    day = Puzzle.of(game)
    at_par = solver.solve(day, day.par()) else panic("par is reachable")
    expect game.hang(
      village.hung(if knows_answer { chosen.answer } else { at_par }, game.signs.size)
    )
    finish_both(tab, edit game)
  }

  expect tab.count(css(".album .stamp.gold")) == game.reports.count(it => it.renames == it.par)
}
