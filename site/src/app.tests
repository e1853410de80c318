import test_tabs { BrowserTab, css, open_tab, role, wait }
import ./fixtures { largest_village, with_answer }
import ./helpers { open_day, open_game, send_mail, signs }

with test_tabs

test "the picture shows the houses, their signs and the snails" {
  tab = open_tab("/")
  expect signs(tab) == ["HEDGE", "LEDGE", ""]
  expect tab.count(css(".scene .snail")) == 1
}

test "the help opens, marks its examples' shared letters, and closes" {
  tab = open_tab("/")
  tab.click("How to play")
  expect tab.texts(css("figure .marked")).join("") == "EDGEEDGEDGEDGE"
  expect tab.is_visible("The outlook") and tab.is_visible("Going back.")
  expect tab.texts(css("dialog li")).any(it => it.starts_with("Hints look ahead"))
  tab.press("escape")
  expect not tab.is_visible("Got it")
}

test "no run of clicks, typing and reloads breaks the page" {
  set_time_limit(120s)
  tab = open_tab("/")
  tab.run_random_steps(150)
  expect tab.count(css(".scene")) == 1
}

test "the keyboard can find out what the calendar's numbers mean" {
  tab = open_tab("/")
  tab.press_in("How to play", "tab")
  wait(1s)
  expect tab.texts(role(:tooltip)) == ["3 houses, 1 snail"]
}

fn expect_tips_in_reach(tab: BrowserTab) {
  expect tab.count(css("[data-tip]")) > 0
  expect tab.count(css("[data-tip]:not(button, [tabindex='0'])")) == 0
}

test "whatever has a tooltip can take the focus, on every screen" {
  tab = open_game(with_answer(largest_village()))
  expect_tips_in_reach(tab)
  open_day(tab, "Monday")
  expect_tips_in_reach(tab)
  tab.press("escape")
  send_mail(tab)
  expect_tips_in_reach(tab)
  tab.click("Finish the week")
  expect_tips_in_reach(tab)
}
