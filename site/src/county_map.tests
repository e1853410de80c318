import test_tabs { BrowserTab, css, open_blank_tab, open_tab, wait }
import ./fixtures { daily_village, finished_week, ninth_of_january, on_day, sign_texts }
import ./game { Game }
import ./helpers {
  Move, finish_day, go_back_to, go_to, hang, make, open_game, open_map, open_progress, pick, signs,
  standings, start_week_again, store_text, take_hint, village_shown,
}
import ./progress { Progress }

with test_tabs, Clock = ninth_of_january()

// Reads the villages of the day off the map.
fn dailies(tab: BrowserTab) -> List<Text> {
  open_map(tab)
  listed = tab.texts(css(".signpost:has(.badge) :is(b, .badge, .standing small)"))
  tab.click("Close")
  listed
}

fn go_to_todays(tab: BrowserTab) {
  open_map(tab)
  tab.click(css(".signpost .badge"))
}

fn come_back_tomorrow(tab: BrowserTab) {
  wait(24h)
  tab.reload()
}

const both_dates: List<Text> = [
  "Lower Lettuce", "Today", "Not started", "Middle Sogworth", "2027-01-09", "On Monday",
]

test "each village keeps its own game, and the last one visited opens next time" {
  tab = open_tab("/")
  hang(tab, "patel", "SALAD")
  open_map(tab)
  expect standings(tab)[0] == "On Monday"
  expect tab.texts(css(".signpost .size"))[2] == "7 days, 10 houses"
  tab.click(css(".signpost b", text: "Chipping Drizzle"))
  expect tab.is_disabled("Undo")
  tab.reload()
  expect signs(tab) == ["CRANE", "CRATE", "GRATE", "GRACE", ""]
  pick(tab, "tibbs")
  go_to(tab, "Little Dampling")
  expect signs(tab) == ["HEDGE", "LEDGE", "SALAD"]
}

fn first_standing(tab: BrowserTab) -> Text {
  open_map(tab)
  standing = standings(tab)[0]
  tab.click("Close")
  standing
}

test "a week is under way once its signs have changed or Tuesday has come, and not for a hint" {
  tab = open_tab("/")
  take_hint(tab)
  expect first_standing(tab) == "Not started"
  hang(tab, "patel", "SALAD")
  expect first_standing(tab) == "On Monday"
  tab.click("Undo")
  expect first_standing(tab) == "Not started"

  hang(tab, "okoro", "EAGLE")
  hang(tab, "patel", "SEEDS")
  finish_day(tab, "On to Tuesday")
  go_back_to(tab, "Monday")
  tab.click("Reset day")
  expect first_standing(tab) == "On Monday"
  start_week_again(tab)
  expect first_standing(tab) == "Not started"
}

test "a hint keeps a village of the day, and starting an untouched week again doesn't" {
  tab = open_tab("/")
  go_to(tab, "Middle Sogworth")
  take_hint(tab)
  expect dailies(tab) == ["Middle Sogworth", "Today", "Not started"]
  come_back_tomorrow(tab)
  go_to(tab, "Lower Lettuce")
  start_week_again(tab)
  come_back_tomorrow(tab)
  expect village_shown(tab) == "West Puddleby"
  expect dailies(tab)
    == ["West Puddleby", "Today", "Not started", "Middle Sogworth", "2027-01-09", "On Monday"]
}

test "a village of the day that's been played in stays, however its signs are put back" {
  way = each("Reset day", "Take it down", "Start again", "Undo")
  tab = open_tab("/")
  go_to(tab, "Middle Sogworth")
  hang(tab, "patel", "NAIAD")
  if way == "Undo" { tab.click(way) }
  come_back_tomorrow(tab)
  pick(tab, "patel")
  if way == "Start again" { start_week_again(tab) } else if way != "Undo" { tab.click(way) }
  expect dailies(tab) == both_dates

  tab.reload()
  expect village_shown(tab) == "Middle Sogworth" and signs(tab) == ["PLAID", "PLAIT", "", ""]
  go_to(tab, "Little Dampling")
  tab.reload()
  expect dailies(tab) == both_dates
}

test "a finished village of the day that's played again stays, and says what day it's on" {
  tab = open_game(finished_week(daily_village("2027-01-09")))
  tab.click("Play again")
  tab.click("Start again")
  expect dailies(tab)[2].starts_with("Best: ")
  come_back_tomorrow(tab)
  expect dailies(tab) == both_dates
}

test "a village that an earlier version of the page dropped from the map is back on it" {
  tab = open_tab("/")
  saved = `{"games": {"2027-01-09": {"days": [], "signs": ["PLAID", "PLAIT", "", ""], "had_hint": false, "hints": [false]}}}`
  store_text(tab, saved)
  come_back_tomorrow(tab)
  expect dailies(tab) == both_dates
}

test "after any two steps, a village of the day stays just if one of them was a move" {
  set_time_limit(240s)
  choices = Move.all.filter(move => move != :finish_day)
  steps = [choices[each(0..choices.size)], choices[each(0..choices.size)]]
  tab = open_tab("/")
  go_to(tab, "Middle Sogworth")
  for step in steps { _ = make(tab, step, "NAIAD") }

  // Until a name is hung or a hint is taken, the other steps have nothing to change.
  has_moved = steps.has(:hang_a_name) or steps.has(:take_hint)
  come_back_tomorrow(tab)
  expect dailies(tab) == if has_moved { both_dates[..] } else { both_dates[..3] }
  expect village_shown(tab) == if has_moved { "Middle Sogworth" } else { "Lower Lettuce" }
}

test "a visit on a later date brings a new village of the day, beside the one that's under way" {
  tab = open_tab("/")
  go_to_todays(tab)
  old_signs = signs(tab)
  expect old_signs.size == 4
  take_hint(tab)
  tab.click(css(".hinted"))
  changed = signs(tab)
  tab.reload()
  expect signs(tab) == changed and changed != old_signs

  wait(24h)
  expect signs(tab) == changed
  tab.reload()
  open_map(tab)
  expect tab.texts(css(".signpost .badge")) == ["Today", "2027-01-09"]
  tab.click(css(".signpost .badge", text: "Today"))
  expect signs(tab).size == 4 and signs(tab)[0] != old_signs[0] and signs(tab)[0] != changed[0]
}

test "a reload after midnight doesn't lose the village of the day that's being played" {
  tab = open_tab("/")
  go_to_todays(tab)
  pick(tab, "okoro")
  tab.click("Take it down")
  before = signs(tab)
  wait(15h)
  tab.reload()
  expect signs(tab) == before
}

test "an earlier date's village gives way to today's if it's finished or wasn't begun" {
  plan = daily_village("2027-01-08")
  var progress = Progress { last_village: plan.id }
  if each(true, false) { progress.save(finished_week(plan)) }
  tab = open_progress(progress)
  expect signs(tab) == ["PLAID", "PLAIT", "", ""]
  open_map(tab)
  expect tab.texts(css(".signpost .badge")) == ["Today"]
  tab.click("Close")

  // Today's was never chosen from the map, but it's the one to come back to.
  pick(tab, "okoro")
  tab.click("Take it down")
  come_back_tomorrow(tab)
  expect signs(tab) == ["PLAID", "", "", ""]
}

test "a village of the day that was only looked at is gone the next day" {
  tab = open_tab("/")
  go_to(tab, "Middle Sogworth")
  come_back_tomorrow(tab)
  tab.click("Lower Lettuce")
  expect tab.texts(css(".signpost b"))[4..] == ["Lower Lettuce"]
}

test "the village of the day follows the device's own date" {
  (zone, day) = each(("Pacific/Honolulu", "2027-01-08"), ("Pacific/Auckland", "2027-01-09"))
  tab = open_blank_tab()
  tab.set_time_zone(zone)
  tab.visit("/")
  go_to_todays(tab)
  plan = daily_village(day)
  expect signs(tab) == plan.old_signs.map(name => name.text()) + ["", ""]
}

// A date can be ahead of the device's too, after a flight to the west.
test "every week that's under way can be reached from the map, whatever its date" {
  set_time_limit(120s)
  days_won = each(0, 1, 4)
  var progress = Progress {}, games = List<Game>()
  for date in ["2026-01-09", "2026-12-31", "2027-01-08", "2027-01-09", "2027-01-10"] {
    var game = on_day(daily_village(date), days_won)
    if days_won == 0 { expect game.hang(game.signs_with(1, none)) }
    progress.save(game)
    games.push(game)
  }

  tab = open_progress(progress)
  var reached = List<List<Text>>()
  for at in 5..=9 {
    open_map(tab)
    expect tab.count(css(".signpost")) == 4 + games.size
    tab.click(css(".villages li:nth-child({at}) .signpost"))
    tab.reload()
    reached.push(signs(tab))
  }

  for game in games { expect reached.has(sign_texts(game)) }
}

test "a village of the day doesn't expire after going back to Monday and resetting it" {
  tab = open_game(finished_week(daily_village("2027-01-09")))
  go_back_to(tab, "Monday")
  tab.click("Reset day")
  wait(48h)
  tab.reload()
  expect signs(tab) == ["PLAID", "PLAIT", "", ""]
}
