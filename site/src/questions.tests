// The questions about going back and hints are tested in going_back.tests and advice.tests.
import test_tabs { css, open_tab }
import ./fixtures { golden_week, largest_village, with_answer }
import ./helpers { hang, open_game, open_map, send_mail, signs, store, stored }

with test_tabs

test "starting a week again asks first" {
  tab = open_tab("/")
  hang(tab, "patel", "SALAD")
  open_map(tab)
  tab.click("Start this week again")
  tab.click("Cancel")
  expect signs(tab)[2] == "SALAD"
  tab.click("Start this week again")
  tab.click("Start again")
  expect signs(tab)[2] == "" and not tab.is_visible("Choose a village")
}

test "a slip onto Play again doesn't lose the week's stamps" {
  tab = open_game(golden_week())
  tab.click("Play again")
  tab.press("escape")
  expect tab.count(css(".album .stamp")) == 5
}

test "no one button loses a day that's been won, on any screen" {
  set_time_limit(120s)
  var game = with_answer(largest_village())
  screen = each("shop", "round", "finale", "map")
  if screen == "finale" { expect game.finish_day(0) }
  buttons = if screen == "map" { "dialog footer button" } else { ".desk .toolbar button:enabled" }
  tab = open_game(game)
  var at = 0
  loop {
    if screen == "round" { send_mail(tab) }
    if screen == "map" { open_map(tab) }
    label = tab.texts(css(buttons)).get(at) else break
    tab.click(css(buttons, text: label))
    expect stored(tab, game.village).reports.starts_with(game.reports)
    store(tab, game)
    tab.reload()
    at += 1
  }

  expect at >= 2
}
