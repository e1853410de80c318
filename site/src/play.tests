import test_tabs { BrowserTab, css, open_tab }
import ./county
import ./fixtures { dampling_on_tuesday, sign_texts, signs_of }
import ./game { Game }
import ./helpers { Move, figures, go_to, hang, make, open_game, prospects, round_stamp, send_mail, signs, speech, stamps, store, store_progress, store_text, stored }
import ./solver { Puzzle }
import ./village
import ./wording

with test_tabs

test "a reload keeps the day, the signs and the renames" {
  tab = open_tab("/")
  hang(tab, "patel", "SALAD")
  hang(tab, "dimmock", "GEESE")
  helpers.finish_day(tab, "On to Tuesday")
  hang(tab, "okoro", "HEDGE")
  tab.reload()
  expect signs(tab) == ["GEESE", "HEDGE", "SALAD", ""]
  expect figures(tab)[2..4] == ["1 (par 0)", "2"]
  expect stamps(tab) == ["★1"]
}

test "two tabs play the same game, and neither can undo the other's move" {
  first = open_tab("/")
  second = open_tab("/")
  hang(first, "patel", "SALAD")
  hang(second, "dimmock", "GEESE")
  expect signs(first) == ["GEESE", "LEDGE", "SALAD"] and first.is_disabled("Undo")

  // Both send the mail, but Monday is only finished once.
  send_mail(first)
  send_mail(second)
  first.click("On to Tuesday")
  expect second.is_visible("A sign for the Vicar") and second.count(css(".week .stamp")) == 1
}

test "Reset day can still be undone after a look at another village in another tab" {
  first = open_tab("/")
  hang(first, "patel", "SALAD")
  first.click("Reset day")
  go_to(open_tab("/"), "Chipping Drizzle")
  first.click("Undo")
  expect signs(first) == ["HEDGE", "LEDGE", "SALAD"]
}

type Detour = stay_here | other_tab_comes_here | other_tab_plays | other_tab_starts_again

test "Undo, the picked house and the hint outlast whatever leaves this game as it is" {
  (tab, other) = (open_tab("/"), open_tab("/"))
  go_to(other, "Chipping Drizzle")
  hang(other, "tibbs", "TENET")
  hang(tab, "patel", "SALAD")
  helpers.take_hint(tab)
  helpers.pick(tab, "dimmock")
  before = tab.screen()
  match Detour.all[each(0..Detour.all.size)] {
    :stay_here => go_to(tab, "Little Dampling")
    :other_tab_comes_here => go_to(other, "Little Dampling")
    :other_tab_plays => other.click("Take it down")
    :other_tab_starts_again => helpers.start_week_again(other)
  }

  expect tab.is_enabled("Undo") and speech(tab).starts_with("Between you and me")
  expect tab.screen() == before
}

test "a tab that hasn't heard of another's day doesn't wipe it out" {
  tab = open_tab("/")
  store(tab, dampling_on_tuesday(), is_heard: false)
  hang(tab, "patel", "GLASS")
  expect stored(tab, county.villages[0]) == dampling_on_tuesday()
}

test "any move in a tab that's behind leaves the saved game alone, and catches the tab up" {
  tab = open_tab("/")
  hang(tab, "patel", "SALAD")
  hang(tab, "dimmock", "GEESE")
  hang(tab, "okoro", "HEDGE")

  // The other tab has won the day, changed a sign, or only taken a hint.
  var newer = stored(tab, county.villages[0])
  match each(0..3) {
    0 => newer = dampling_on_tuesday()
    1 => expect newer.hang(signs_of("GEESE - SALAD"))
    else => newer.note_hint()
  }

  store(tab, newer, is_heard: false)
  moves = Move.all.filter(move => move != :look_away)
  expect make(tab, moves[each(0..moves.size)], "LADLE")
  expect stored(tab, newer.village) == newer
  expect signs(tab) == sign_texts(newer) and tab.is_disabled("Undo")
}

test "a move is kept, with Undo, beside one in another village that the tab hasn't heard of" {
  tab = open_tab("/")
  hang(tab, "patel", "SALAD")
  var elsewhere = Game(county.villages[1]), both = Progress {}
  elsewhere.note_hint()
  both.save(elsewhere)
  both.save(stored(tab, county.villages[0]))
  store_progress(tab, both, is_heard: false)
  hang(tab, "dimmock", "GEESE")
  expect signs(tab) == ["GEESE", "LEDGE", "SALAD"]
  expect stored(tab, elsewhere.village) == elsewhere
  for _ in 0..2 { tab.click("Undo") }

  expect signs(tab) == ["HEDGE", "LEDGE", ""]
}

test "a save that can't be read starts a new game" {
  tab = open_tab("/")
  store_text(tab, "\{nibbled")
  tab.reload()
  hang(tab, "patel", "SALAD")
  expect signs(tab) == ["HEDGE", "LEDGE", "SALAD"]
}

test "the game goes on when the browser has no room to save it" {
  tab = open_tab("/")
  tab.set_storage_full(true)
  hang(tab, "patel", "SALAD")
  hang(tab, "dimmock", "GEESE")
  expect signs(tab) == ["GEESE", "LEDGE", "SALAD"]
}

test "a hint points at a name, and costs the gold stamp even after Undo and a reload" {
  tab = open_tab("/")
  helpers.take_hint(tab)
  name = tab.texts(css(".hinted .name"))[0]
  expect speech(tab) == "Between you and me, I’d try {name} for Mr Okoro."
  tab.click(css(".hinted"))
  expect not speech(tab).contains("Between you and me")

  // She only asks once a day.
  tab.click("Hint")
  expect speech(tab).ends_with("for Dr Patel.")
  tab.click("Undo")
  tab.reload()
  hang(tab, "patel", "SALAD")
  hang(tab, "dimmock", "GEESE")
  send_mail(tab)
  expect round_stamp(tab) == "Red stamp, 1 rename"
  expect speech(tab).ends_with("We did that one together, so it’s a red stamp.")
}

test "a hint that's turned down is free, and so is one when the signs can't be bettered" {
  tab = open_tab("/")
  tab.click("Hint")
  tab.click("Cancel")
  expect tab.count(css(".hinted")) == 0
  hang(tab, "okoro", "EAGLE")
  hang(tab, "patel", "SEEDS")
  tab.click("Hint")
  expect speech(tab) == "You don’t need my help, dear. Send the mail!"
  send_mail(tab)
  expect tab.count(css(".outcome .stamp.gold")) == 1
}

test "signs that win with a cost get a hint like any other" {
  tab = open_tab("/")
  hang(tab, "okoro", "LADLE")
  hang(tab, "patel", "LEASE")
  tab.click("Hint")
  tab.click("Cancel")
  send_mail(tab)
  expect tab.count(css(".outcome .stamp.gold")) == 1
  expect prospects(tab).starts_with("Outlook 3, cost 2.")

  tab.click("Keep working")
  helpers.take_hint(tab)
  for _ in 0..2 {
    tab.click(css(".hinted"))
    tab.click("Hint")
  }

  expect speech(tab).ends_with("Send the mail!")
  expect not signs(tab).has("LADLE") and not signs(tab).has("LEASE")
  send_mail(tab)
  expect round_stamp(tab) == "Red stamp, 1 rename"
  expect prospects(tab).starts_with("Outlook 1, cost 0.")
}

test "a hint that was asked for yesterday doesn't cost today's stamp" {
  tab = open_tab("/")
  tab.click("Hint")
  game = dampling_on_tuesday()
  store(tab, game)
  tab.click("Ask her")
  expect stored(tab, game.village) == game and speech(tab).starts_with("It’s Tuesday.")
}

// Finishes a won day on the page and by the rules, and expects the same par and stamp from both.
fn finish_both(tab: BrowserTab, edit game: Game) {
  fewest = Puzzle.of(game).par()
  renames = game.renames_today()
  store(tab, game)
  expect figures(tab)[2] == "{renames} (par {fewest})"
  expect fewest == 0 or speech(tab).ends_with("done with {wording.counted(fewest, "rename")}.")
  send_mail(tab)
  expect tab.count(css(".outcome .stamp.gold")) == Int(renames == fewest)
  expect speech(tab).contains("couldn’t have been done with fewer") == (renames == fewest)
  tab.click(css(".desk .toolbar .primary"))
  expect game.finish_day(fewest)
  expect stored(tab, game.village) == game
}

// The answer renames early, which is over par on some days. The search renames as late as it can.
test "each day of each village is shown, stamped and saved with its true par" {
  set_time_limit(240s)
  number = each(0..4)
  chosen = county.villages[number]
  knows_answer = number % 2 == 0
  var game = Game(chosen)
  tab = open_game(game)
  while not game.is_over() {
    day = Puzzle.of(game)
    at_par = solver.solve(day, day.par()) else panic("par is reachable")
    expect game.hang(
      village.hung(if knows_answer { chosen.answer } else { at_par }, game.signs.size)
    )
    finish_both(tab, edit game)
  }

  expect tab.count(css(".album .stamp.gold")) == game.reports.count(it => it.renames == it.par)
}
