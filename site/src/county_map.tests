import clock { FakeClock }
import test_tabs { BrowserTab, css, open_tab, wait }
import ./fixtures { daily_village, finished_week }
import ./helpers { Move, go_to, hang, make, open_game, open_map, pick, signs, start_week_again, store_text, village_shown }

// It's 09:00 UTC on 2027-01-09, whose village is Middle Sogworth.
with test_tabs, Clock = FakeClock { ms: 1_799_485_200_000 }

// Reads the villages of the day off the map.
fn dailies(tab: BrowserTab) -> List<Text> {
  open_map(tab)
  listed = tab.texts(css(".signpost:has(.badge) :is(b, .badge, .standing small)"))
  tab.click("Close")
  listed
}

fn come_back_tomorrow(tab: BrowserTab) {
  wait(24h)
  tab.reload()
}

const both_dates: List<Text> = [
  "Lower Lettuce", "Today", "Not started", "Middle Sogworth", "2027-01-09", "On Monday",
]

test "a village of the day that's been played in stays, however its signs are put back" {
  way = each("Reset day", "Take it down", "Start again", "Undo")
  tab = open_tab("/")
  go_to(tab, "Middle Sogworth")
  hang(tab, "patel", "NAIAD")
  if way == "Undo" { tab.click(way) }
  come_back_tomorrow(tab)
  pick(tab, "patel")
  if way == "Start again" { start_week_again(tab) } else if way != "Undo" { tab.click(way) }
  expect dailies(tab) == both_dates

  tab.reload()
  expect village_shown(tab) == "Middle Sogworth" and signs(tab) == ["PLAID", "PLAIT", "", ""]
  go_to(tab, "Little Dampling")
  tab.reload()
  expect dailies(tab) == both_dates
}

test "a finished village of the day that's played again stays, and says what day it's on" {
  tab = open_game(finished_week(daily_village("2027-01-09")))
  tab.click("Play again")
  tab.click("Start again")
  expect dailies(tab)[2].starts_with("Best: ")
  come_back_tomorrow(tab)
  expect dailies(tab) == both_dates
}

test "a village that an earlier version of the page dropped from the map is back on it" {
  tab = open_tab("/")
  saved = `{"games": {"2027-01-09": {"days": [], "signs": ["PLAID", "PLAIT", "", ""], "had_hint": false, "hints": [false]}}}`
  store_text(tab, saved)
  come_back_tomorrow(tab)
  expect dailies(tab) == both_dates
}

test "after any two steps, a village of the day stays just if one of them was a move" {
  set_time_limit(240s)
  choices = Move.all.filter(move => move != :finish_day)
  steps = [choices[each(0..choices.size)], choices[each(0..choices.size)]]
  tab = open_tab("/")
  go_to(tab, "Middle Sogworth")
  for step in steps { _ = make(tab, step, "NAIAD") }

  // Until a name is hung or a hint is taken, the other steps have nothing to change.
  has_moved = steps.has(:hang_a_name) or steps.has(:take_hint)
  come_back_tomorrow(tab)
  expect dailies(tab) == if has_moved { both_dates[..] } else { both_dates[..3] }
  expect village_shown(tab) == if has_moved { "Middle Sogworth" } else { "Lower Lettuce" }
}
