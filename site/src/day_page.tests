import test_tabs { BrowserTab, css, open_blank_tab, open_tab }
import ./fixtures { golden_week, played }
import ./helpers { hang, open_day, open_game, send_mail, signs, stored }

with test_tabs

fn facts(tab: BrowserTab) -> List<Text> { tab.texts(css(".facts div")) }

fn renames(tab: BrowserTab) -> List<Text> { tab.texts(css(".renames li")) }

fn arrivals(tab: BrowserTab) -> Text { tab.texts(css(".arrivals .tile")).join("") }

test "a day that's to come shows its houses, snails and letters, and leaves Undo alone" {
  tab = open_tab("/")
  hang(tab, "okoro", "EAGLE")
  open_day(tab, "Thursday")
  expect facts(tab) == ["Houses 6", "Snails 2"] and arrivals(tab) == "ELRS"
  tab.click("Close")
  tab.click("Undo")
  expect signs(tab) == ["HEDGE", "LEDGE", ""]
}

test "today shows the letters that came this morning, and not the whole box" {
  tab = open_game(golden_week(2))
  open_day(tab, "Wednesday")
  expect facts(tab) == ["Houses 5", "Snails 2"] and arrivals(tab) == "AAEEG"
}

test "a won day shows its signs, renames, stamp, par and cost, even once the week is over" {
  tab = open_game(golden_week())
  open_day(tab, "Friday")
  expect facts(tab) == ["Stamp ★2", "Par 2", "Cost 0"]
  expect renames(tab) == ["Mr Okoro, from EAGLE to ALDER", "Old Ned, from LARGE to SALSA"]
  tab.click("Close")

  open_day(tab, "Wednesday")
  expect facts(tab) == ["Stamp ★0", "Par 0", "Cost 1"] and renames(tab) == ["Nobody was renamed."]
  expect tab.texts(css(".won-signs li")).map(it => it.replace(" ", ""))
    == ["MrsDimmockHEDGE", "MrOkoroEAGLE", "DrPatelSEEDS", "TheVicarGLADE", "MissTibbsEASEL"]
}

test "Monday's renames are from the old signs, and its par isn't its renames" {
  tab = open_game(played(golden_week().village, ["GEESE HEDGE SALAD"]))
  open_day(tab, "Monday")
  expect facts(tab)[..2] == ["Stamp 2", "Par 1"]
  expect renames(tab) == ["Mrs Dimmock, from HEDGE to GEESE", "Mr Okoro, from LEDGE to HEDGE"]
}

test "the keyboard opens a day, and comes back to it" {
  tab = open_tab("/")
  tab.press_in("How to play", "tab")
  tab.press("tab")
  tab.press(each("enter", "space"))
  expect tab.texts(css("#day-title")) == ["Tuesday"]
  tab.press("escape")
  expect tab.is_focused("Tuesday: 4 houses, 1 snail") and tab.count(css("#day-title")) == 0
}

test "a finger opens a day" {
  tab = open_blank_tab()
  tab.add_touch_screen()
  tab.visit("/")
  tab.tap("Friday: 6 houses, 3 snails")
  expect arrivals(tab) == "AS"
}

test "looking at a day changes nothing on the desk or in the save" {
  tab = open_game(golden_week(1))
  hang(tab, "vicar", "GLADE")
  if each(true, false) { send_mail(tab) } else { tab.click("Hint") }
  before = (tab.screen(), stored(tab, golden_week().village))
  for day in ["Monday", "Tuesday", "Friday"] {
    open_day(tab, day)
    tab.press("s")
    tab.click("Close")
  }

  expect (tab.screen(), stored(tab, golden_week().village)) == before
}
