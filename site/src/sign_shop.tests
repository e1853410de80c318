import test_tabs { css, open_tab }
import ./helpers { book, hang, offered, signs, tray }

with test_tabs

test "the shop starts at the bare house, with the letters that aren't on a sign" {
  tab = open_tab("/")
  expect tab.is_visible("A sign for Dr Patel")
  expect tray(tab) == "AADDDDEEEGLLSS"
  expect offered(tab) == [
    "ALGAE", "DALES", "EAGLE", "EASEL", "GALES", "GEESE", "GLADE", "GLASS", "LADLE", "LEASE",
    "LEDGE", "SALAD", "SALSA", "SEALS", "SEDGE", "SEEDS",
  ]
}

test "hanging a sign takes its letters, and taking it down gives them back" {
  tab = open_tab("/")
  hang(tab, "patel", "SALAD")
  expect signs(tab) == ["HEDGE", "LEDGE", "SALAD"] and book(tab) == signs(tab)
  expect tray(tab) == "DDDEEEGLS"
  tab.click("Take it down")
  expect tray(tab) == "AADDDDEEEGLLSS" and tab.is_disabled("Take it down")
}

test "a house can reuse its own letters, but not a neighbor's" {
  tab = open_tab("/")
  expect not offered(tab).has("SHELL")
  tab.click(css(".house[data-resident=dimmock]"))
  expect offered(tab).has("SHELL")
}

test "Undo takes back one change, and can take back Reset day" {
  tab = open_tab("/")
  expect tab.is_disabled("Undo") and tab.is_disabled("Reset day")
  hang(tab, "patel", "SALAD")
  hang(tab, "dimmock", "GEESE")
  hang(tab, "dimmock", "GEESE")
  expect tab.is_visible("was HEDGE")
  tab.click("Reset day")
  expect signs(tab) == ["HEDGE", "LEDGE", ""] and not tab.is_visible("was HEDGE")
  tab.click("Undo")
  expect signs(tab) == ["GEESE", "LEDGE", "SALAD"]
  tab.click("Undo")
  expect signs(tab) == ["HEDGE", "LEDGE", "SALAD"]
}
