import test_tabs { BrowserTab, css, open_tab }
import ./fixtures { golden_week }
import ./game { Game }
import ./helpers {
  best_score, figures, finish_day, go_back_to, hang, open_day, open_game, prospects, send_mail,
  signs, stamps, start_week_again, store, stored, take_hint,
}

with test_tabs

fn saved_game(tab: BrowserTab) -> Game { stored(tab, golden_week().village) }

fn expect_wednesday(tab: BrowserTab) {
  expect tab.texts(css(".week [aria-current] b")) == ["Wed"] and stamps(tab) == ["★1", "★0"]
  expect signs(tab) == ["HEDGE", "EAGLE", "SEEDS", "GLADE", "EASEL"]
  expect figures(tab)[2..] == ["0 (par 0)", "1", "1"] and tab.is_disabled("Undo")
  letters = tab.texts(css(".tray .tile"))
  expect letters.has("D") and not letters.has("R")
}

test "saying no to going back changes nothing" {
  tab = open_game(golden_week())
  before = tab.screen()
  open_day(tab, "Wednesday")
  tab.click(css("dialog button", text: "Go back to Wednesday"))
  tab.click("Cancel")
  tab.click("Close")
  expect tab.screen() == before and saved_game(tab) == golden_week()
}

test "going back makes a won day today, in every tab and after a reload" {
  tab = open_game(golden_week())
  other = open_tab("/")
  go_back_to(tab, "Wednesday")
  expect tab.count(css("dialog")) == 0
  expect_wednesday(tab)
  expect_wednesday(other)
  tab.reload()
  expect_wednesday(tab)
  expect best_score(tab, "dampling") == 3

  hang(tab, "tibbs", "SALAD")
  expect figures(tab)[2] == "0 (par 0)"
  send_mail(tab)
  expect prospects(tab).starts_with("Outlook 1, cost 0.")
  tab.click("Keep working")
  tab.click("Reset day")
  expect signs(tab) == ["HEDGE", "EAGLE", "SEEDS", "GLADE", ""]
}

test "a day's renames still count after going back to it, and Undo is cleared in both tabs" {
  tab = open_game(golden_week(1))
  other = open_tab("/")
  hang(each(tab, other), "vicar", "GLADE")
  go_back_to(tab, "Monday")
  expect figures(tab)[2..] == ["1 (par 1)", "1", "1"] and tab.is_visible("was LEDGE")
  expect tab.is_disabled("Undo") and other.is_disabled("Undo")
}

test "a week that's finished after going back can be the best" {
  tab = open_game(golden_week())
  go_back_to(tab, "Wednesday")
  hang(tab, "tibbs", "SALAD")
  finish_day(tab, "On to Thursday")
  hang(tab, "ned", "LASER")
  finish_day(tab, "On to Friday")
  finish_day(tab, "Finish the week")
  expect tab.is_visible("Your best is 1. A perfect week takes 1.")
}

test "a day that hasn't been won doesn't offer to go back" {
  tab = open_game(golden_week(2))
  (day, is_offered) = each(("Tuesday", true), ("Wednesday", false), ("Thursday", false))
  open_day(tab, day)
  expect tab.is_visible("Go back to {day}") == is_offered
}

fn win_three_days(tab: BrowserTab) {
  finish_day(tab, "On to Tuesday")
  hang(tab, "vicar", "GLADE")
  finish_day(tab, "On to Wednesday")
  hang(tab, "tibbs", "EASEL")
  finish_day(tab, "On to Thursday")
}

test "a hint costs its own day's gold stamp, until the week is started again" {
  set_time_limit(120s)
  tab = open_game(golden_week(1))
  take_hint(tab)
  hang(tab, "vicar", "GLADE")
  finish_day(tab, "On to Wednesday")
  go_back_to(tab, "Monday")
  tab.reload()
  win_three_days(tab)
  expect stamps(tab) == ["★1", "0", "★0"]

  start_week_again(tab)
  hang(tab, "okoro", "EAGLE")
  hang(tab, "patel", "SEEDS")
  win_three_days(tab)
  expect stamps(tab) == ["★1", "★0", "★0"]
}

test "going back is dropped if another tab wins a day first, whether or not this one hears" {
  tab = open_game(golden_week(2))
  open_day(tab, "Monday")
  tab.click("Go back to Monday")
  store(tab, golden_week(3), is_heard: each(true, false))
  tab.click("Go back")
  expect saved_game(tab) == golden_week(3) and stamps(tab).size == 3
}

test "a hint that another tab takes while the question is open isn't wiped out" {
  var game = golden_week(2)
  tab = open_game(game)
  open_day(tab, "Monday")
  tab.click("Go back to Monday")
  game.note_hint()
  store(tab, game)
  tab.click("Go back")
  expect stamps(tab).is_empty() and saved_game(tab).hints == [false, false, true]
}

test "a day that's open follows another tab that goes back past it" {
  tab = open_game(golden_week())
  other = open_tab("/")
  open_day(tab, "Friday")
  go_back_to(other, "Tuesday")
  expect tab.texts(css(".facts div")) == ["Houses 6", "Snails 3"]
}
