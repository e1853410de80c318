import test_tabs { BrowserTab, css, open_tab }
import ./helpers { figures, hang, largest_village, open_game, send_mail, speech }

with test_tabs

test "the picture shows the houses, their signs and the snails" {
  tab = open_tab("/")
  expect tab.texts(css(".scene .sign")) == ["HEDGE", "LEDGE", ""]
  expect tab.count(css(".scene .snail")) == 1
}

test "the first morning says what's wrong, and what the week holds" {
  tab = open_tab("/")
  expect speech(tab).starts_with("HEDGE or LEDGE? The snails eat one letter")
  expect speech(tab).ends_with("It can be done with one rename.")
  expect tab.texts(css(".week li")) == ["Mon 3 1", "Tue 4 1", "Wed 5 2", "Thu 6 2", "Fri 6 3"]
  expect tab.texts(css(".week [aria-current] b")) == ["Mon"]
}

test "the figures count renames, but not a new house's first name" {
  tab = open_tab("/")
  hang(tab, "patel", "SALAD")
  expect figures(tab) == ["1 letter", "2+ places", "0 (par 1)", "0"]
  hang(tab, "dimmock", "GEESE")
  expect figures(tab) == ["1 letter", "2+ places", "1 (par 1)", "1"]
  hang(tab, "dimmock", "HEDGE")
  expect figures(tab) == ["1 letter", "2+ places", "0 (par 1)", "0"]
}

test "the help opens, marks its examples' shared letters, and closes" {
  tab = open_tab("/")
  tab.click("How to play")
  expect tab.texts(css("figure .marked")).join("") == "EDGEEDGEDGEDGE"
  tab.press("escape")
  expect not tab.is_visible("Got it")
}

fn is_on_screen(tab: BrowserTab, selector: Str) -> Bool {
  box = tab.bounding_box(css(selector))
  box.y >= -1.0 and box.y + box.height <= 701.0
}

test "the page fits a phone, and scrolls to what has just happened" {
  tab = open_tab("/")
  tab.resize(360, 700)
  hang(tab, "patel", "SALAD")
  hang(tab, "dimmock", "GEESE")
  expect not tab.overflows_horizontally(css("html"))
  send_mail(tab)
  expect is_on_screen(tab, ".envelopes") and not tab.overflows_horizontally(css("html"))
  tab.click("On to Tuesday")
  expect is_on_screen(tab, ".scene")
}

test "no run of clicks, typing and reloads breaks the page" {
  set_time_limit(120s)
  tab = open_tab("/")
  tab.run_random_steps(150)
  expect tab.count(css(".scene")) == 1
}

test "the toolbar doesn't cover the house that Tab has reached, on a laptop's screen" {
  tab = open_game(largest_village())
  tab.resize(1366, 600)
  tab.focus(css(".entry[data-resident=dimmock]"))
  for _ in 0..9 { tab.press("tab") }

  expect tab.is_focused(css(".entry[data-resident=captain]"))
  expect not tab.bounding_box(css(":focus")).overlaps(tab.bounding_box(css(".toolbar")))
}
