// What fits the window, and what stays in sight. test/large_text.py tries larger fonts.
import test_tabs { BrowserTab, css, open_tab, wait }
import ./county
import ./fixtures { bare_largest_village, largest_village, on_day, with_answer }
import ./helpers { figures, hang, is_in_sight, is_in_window, open_day, open_game, pick, send_mail }

with test_tabs

test "the first screen fits the narrowest phone" {
  tab = open_tab("/")
  tab.resize(320, 568)
  expect not tab.overflows_horizontally(css("html"))
}

test "the page fits a phone, and scrolls to what has just happened" {
  tab = open_tab("/")
  tab.resize(360, 700)
  hang(tab, "patel", "SALAD")
  hang(tab, "dimmock", "GEESE")
  expect not tab.overflows_horizontally(css("html"))
  send_mail(tab)
  expect is_in_window(tab, ".envelopes", 700) and not tab.overflows_horizontally(css("html"))
  tab.click("On to Tuesday")
  expect is_in_sight(tab, ".scene", 700)
}

fn expect_fit(tab: BrowserTab) {
  expect not tab.overflows_horizontally(css("html, .desk, .entry, .figures, .week, dialog"))
}

// The widths are the narrowest for each of the page's layouts.
test "every screen of the largest village fits the window" {
  set_time_limit(240s)
  tab = open_game(with_answer(largest_village()))
  tab.resize(each(320, 360, 561, 1041), 700)
  expect_fit(tab)
  for button in ["How to play", "Chipping Drizzle"] {
    tab.click(button)
    expect_fit(tab)
    tab.press("escape")
  }

  for day in ["Saturday", "Sunday"] {
    open_day(tab, day)
    expect_fit(tab)
    tab.press("escape")
  }

  send_mail(tab)
  expect_fit(tab)
  tab.click("Finish the week")
  expect tab.is_visible("Next village")
  expect_fit(tab)
}

// Great Munching's Friday has the longest figure, "all 5 places". At 1,041 pixels the desk has
// just come beside them.
test "where there's little room, each figure is on one line, and clear of the lines between them" {
  set_time_limit(120s)
  tab = open_game(on_day(county.villages[3], 4))
  tab.resize(each(320, 360, 560, 1041), 700)
  expect figures(tab)[1] == "all 5 places"
  for number in 1..=5 {
    figure = ".figures div:nth-child({number})"
    cell = tab.bounding_box(css(figure))
    for part in ["dt", "dd"] {
      words = tab.bounding_box(css("{figure} {part}"))
      expect words.x - cell.x >= 7.5 and cell.x + cell.width - (words.x + words.width) >= 7.5
      expect not tab.overflows_horizontally(css("{figure} {part}"))
    }

    expect tab.bounding_box(css("{figure} dd")).height < 30.0
  }
}

test "on a phone, the names are just under whichever house is picked, and both are in sight" {
  set_time_limit(120s)
  tab = open_game(largest_village())
  tab.resize(360, 640)
  for (resident, next) in [
    ("dimmock", "okoro"), ("twins", "captain"), ("tibbs", "ned"), ("ned", "wu"),
  ] {
    pick(tab, resident)
    wait(100ms)
    entry = tab.bounding_box(css(".entry[data-resident={resident}]"))
    picker = tab.bounding_box(css(".picker"))
    expect 0.0 <= picker.y - (entry.y + entry.height) <= 12.0
    expect tab.bounding_box(css(".entry[data-resident={next}]")).y >= picker.y + picker.height
    expect is_in_sight(tab, ".entry[data-resident={resident}]", 640)
    expect is_in_sight(tab, ".picker", 640)
  }
}

test "the toolbar doesn't cover the house that Tab has reached, on a laptop's screen" {
  tab = open_game(largest_village())
  tab.resize(1366, 600)
  tab.focus(css(".entry[data-resident=dimmock]"))
  for _ in 0..9 { tab.press("tab") }

  expect tab.is_focused(css(".entry[data-resident=captain]"))
  expect is_in_sight(tab, ":focus", 600)
}

fn expect_name_in_sight(tab: BrowserTab, height: Int) {
  expect is_in_sight(tab, ".highlighted", height)
  (name, list) = (tab.bounding_box(css(".highlighted")), tab.bounding_box(css(".names")))
  expect name.y >= list.y - 1.0 and name.y + name.height <= list.y + list.height + 1.0
}

test "whatever the keyboard reaches in the shop is in sight, in a window of any shape" {
  set_time_limit(240s)
  (width, height) = each((360, 640), (683, 330), (1000, 700), (1366, 600))
  tab = open_game(bare_largest_village())
  tab.resize(width, height)
  tab.focus(css(".entry[data-resident=dimmock]"))
  for _ in 0..10 {
    tab.press("tab")
    expect is_in_sight(tab, ":focus", height)
  }

  // Up goes round to the end of a long list, and typing goes back to its top.
  for key in ["down", "up", "up", "t", "up", "e", "escape", "c", "up"] {
    tab.press(key)
    if key != "escape" { expect_name_in_sight(tab, height) }
  }
}
