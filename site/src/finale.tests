import test_tabs { BrowserTab, css, open_blank_tab, open_tab, wait }
import ./fixtures { daily_village, finished_week, golden_week, largest_village, on_day, played, sign_texts, with_answer }
import ./game { Game }
import ./helpers { figures, finish_day, go_to, hang, open_game, open_map, open_progress, pick, send_mail, signs, speech, store, store_text, stored, take_hint }
import ./progress { Progress }

with test_tabs

// Plays Little Dampling. Thursday's SHARD shares two letters with SALAD, so it has to go on Friday.
fn play_the_week(tab: BrowserTab) {
  hang(tab, "dimmock", "SEEDS")
  hang(tab, "patel", "GLADE")
  finish_day(tab, "On to Tuesday")
  hang(tab, "vicar", "SALAD")
  finish_day(tab, "On to Wednesday")
  expect speech(tab).contains("now the snails eat two letters!")
    and tab.count(css(".scene .snail")) == 2
  hang(tab, "tibbs", "EAGLE")
  finish_day(tab, "On to Thursday")
  hang(tab, "ned", "SHARD")
  expect tab.texts(css(".warning-note")) == ["", "", "", "Fails Fri", "", ""]
  finish_day(tab, "On to Friday")
  expect figures(tab) == ["3 letters", "4+ places", "0 (par 1)", "1", "2"]
  hang(tab, "ned", "LASER")
  finish_day(tab, "Finish the week")
}

fn standings(tab: BrowserTab) -> List<Text> { tab.texts(css(".standing small")) }

test "a finished week shows its stamps and its score, which can be copied" {
  tab = open_tab("/")
  play_the_week(tab)
  expect tab.texts(css(".album .stamp")) == ["★1", "★0", "★0", "★0", "★1"]
  expect tab.texts(css(".score")) == ["2 renames all week"]
  expect tab.is_visible("Your best is 2. A perfect week takes 1.")
  tab.click("Copy result")
  expect tab.copied() == "🐌 Snails in the Mailbox\nLittle Dampling: 2 renames\n🟨🟨🟨🟨🟨"

  tab.click("Next village")
  expect signs(tab) == ["STARE", "SPARE", "START", ""]
}

test "the finale shows each day's cost, and offers the first day that had one" {
  tab = open_game(golden_week())
  expect tab.count(css(".album .stamp.gold")) == 5
  expect tab.texts(css(".score")) == ["3 renames all week"]
  expect tab.texts(css(".cost")) == ["cost 0", "cost 0", "cost 1", "cost 1", "cost 0"]
  expect speech(tab).contains("Wednesday was the first day that cost you something.")

  tab.click("Go back to Wednesday")
  tab.click("Cancel")
  expect stored(tab, golden_week().village) == golden_week()
  tab.click("Go back to Wednesday")
  tab.click("Go back")
  expect speech(tab).starts_with("It’s Wednesday.") and tab.count(css(".week .stamp")) == 2
}

test "only a week with the perfect score is called perfect, and offers no day to go back to" {
  (sixth, is_perfect) = each(("LASER", true), ("SHARD", false))
  five = "SEEDS LEDGE GLADE SALAD EAGLE"
  days = [five[..17], five[..23], five, "{five} {sixth}", "{five} LASER"]
  tab = open_game(played(golden_week().village, days))
  expect speech(tab).starts_with("A perfect week!") == is_perfect
  expect tab.texts(css(".second-try")) == if is_perfect { [] } else { ["Go back to Thursday"] }
}

test "a stamp of the finale opens its day" {
  tab = open_game(golden_week())
  tab.click(css(".album li:last-child button"))
  expect tab.texts(css("#day-title")) == ["Friday"] and tab.count(css(".renames li")) == 2
}

test "an earlier, better week stays the best" {
  tab = open_tab("/")
  store_text(tab, `{"best_scores": {"dampling": 1}}`)
  play_the_week(tab)
  expect tab.is_visible("Your best is 1. A perfect week takes 1.")
}

test "a slip onto Play again doesn't lose the week's stamps" {
  tab = open_tab("/")
  play_the_week(tab)
  tab.click("Play again")
  tab.press("escape")
  expect tab.count(css(".album .stamp")) == 5
}

test "playing again starts from the old signs, and keeps the best score" {
  tab = open_tab("/")
  play_the_week(tab)
  tab.click("Play again")
  tab.click("Start again")
  expect signs(tab) == ["HEDGE", "LEDGE", ""] and tab.count(css(".stamp")) == 0
  tab.click("Little Dampling")
  expect standings(tab)[..2] == ["Best: 2 renames", "Not started"]
}

test "each village keeps its own game, and the last one visited opens next time" {
  tab = open_tab("/")
  hang(tab, "patel", "SALAD")
  tab.click("Little Dampling")
  expect standings(tab)[0] == "On Monday"
  expect tab.texts(css(".signpost .size"))[2] == "7 days, 10 houses"
  tab.click(css(".signpost b", text: "Chipping Drizzle"))
  expect tab.is_disabled("Undo")
  tab.reload()
  expect signs(tab) == ["CRANE", "CRATE", "GRATE", "GRACE", ""]
  pick(tab, "tibbs")
  tab.click("Chipping Drizzle")
  tab.click(css(".signpost b", text: "Little Dampling"))
  expect signs(tab) == ["HEDGE", "LEDGE", "SALAD"]
}

test "starting a week again asks first" {
  tab = open_tab("/")
  hang(tab, "patel", "SALAD")
  open_map(tab)
  tab.click("Start this week again")
  tab.click("Cancel")
  expect signs(tab)[2] == "SALAD"
  tab.click("Start this week again")
  tab.click("Start again")
  expect signs(tab)[2] == "" and not tab.is_visible("Choose a village")
}

test "a visit on a later date brings a new village of the day, beside the one that's under way" {
  tab = open_tab("/")
  tab.click("Little Dampling")
  tab.click(css(".signpost .badge"))
  old_signs = signs(tab)
  expect old_signs.size == 4
  take_hint(tab)
  tab.click(css(".hinted"))
  changed = signs(tab)
  tab.reload()
  expect signs(tab) == changed and changed != old_signs

  wait(24h)
  expect signs(tab) == changed
  tab.reload()
  open_map(tab)
  expect tab.texts(css(".signpost .badge")) == ["Today", "2027-03-01"]
  tab.click(css(".signpost .badge", text: "Today"))
  expect signs(tab).size == 4 and signs(tab)[0] != old_signs[0] and signs(tab)[0] != changed[0]
}

test "a reload after midnight doesn't lose the village of the day that's being played" {
  tab = open_tab("/")
  tab.click("Little Dampling")
  tab.click(css(".signpost .badge"))
  pick(tab, "okoro")
  tab.click("Take it down")
  before = signs(tab)
  wait(15h)
  tab.reload()
  expect signs(tab) == before
}

test "an earlier date's village gives way to today's if it's finished or wasn't begun" {
  plan = daily_village("2027-02-28")
  var progress = Progress { last_village: plan.id }
  if each(true, false) { progress.save(finished_week(plan)) }
  tab = open_progress(progress)
  expect signs(tab) == ["THEME", "THYME", "", ""]
  open_map(tab)
  expect tab.texts(css(".signpost .badge")) == ["Today"]
  tab.click("Close")

  // Today's was never chosen from the map, but it's the one to come back to.
  pick(tab, "okoro")
  tab.click("Take it down")
  wait(24h)
  tab.reload()
  expect signs(tab) == ["THEME", "", "", ""]
}

test "a village of the day that was only looked at is gone the next day" {
  tab = open_tab("/")
  go_to(tab, "West Lettuce")
  wait(24h)
  tab.reload()
  tab.click("Long Slimbury")
  expect tab.texts(css(".signpost b"))[4..] == ["Long Slimbury"]
}

// A test begins just after 09:00 UTC on the first of March, 2027.
test "the village of the day follows the device's own date" {
  (zone, day) = each(("Pacific/Honolulu", "2027-02-28"), ("Pacific/Auckland", "2027-03-01"))
  tab = open_blank_tab()
  tab.set_time_zone(zone)
  tab.visit("/")
  tab.click("Little Dampling")
  tab.click(css(".signpost .badge"))
  plan = daily_village(day)
  expect signs(tab) == plan.old_signs.map(name => name.text()) + ["", ""]
}

test "no one button loses a day that's been won, on any screen" {
  set_time_limit(120s)
  var game = with_answer(largest_village())
  screen = each("shop", "round", "finale", "map")
  if screen == "finale" { expect game.finish_day(0) }
  buttons = if screen == "map" { "dialog footer button" } else { ".desk .toolbar button:enabled" }
  tab = open_game(game)
  var at = 0
  loop {
    if screen == "round" { send_mail(tab) }
    if screen == "map" { tab.click("Chipping Drizzle") }
    label = tab.texts(css(buttons)).get(at) else break
    tab.click(css(buttons, text: label))
    expect stored(tab, game.village).reports.starts_with(game.reports)
    store(tab, game)
    tab.reload()
    at += 1
  }

  expect at >= 2
}

// A date can be ahead of the device's too, after a flight to the west.
test "every week that's under way can be reached from the map, whatever its date" {
  set_time_limit(120s)
  days_won = each(0, 1, 4)
  var progress = Progress {}, games = List<Game>()
  for date in ["2026-03-01", "2027-02-27", "2027-02-28", "2027-03-01", "2027-03-02"] {
    var game = on_day(daily_village(date), days_won)
    if days_won == 0 { expect game.hang(game.signs_with(1, none)) }
    progress.save(game)
    games.push(game)
  }

  tab = open_progress(progress)
  var reached = List<List<Text>>()
  for at in 5..=9 {
    open_map(tab)
    expect tab.count(css(".signpost")) == 4 + games.size
    tab.click(css(".villages li:nth-child({at}) .signpost"))
    tab.reload()
    reached.push(signs(tab))
  }

  for game in games { expect reached.has(sign_texts(game)) }
}
