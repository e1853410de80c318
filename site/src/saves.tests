import test_tabs { open_tab }
import ./helpers { figures, finish_day, hang, signs, stamps, store_text }

// What the browser keeps. Saves that two tabs share are tested in two_tabs.tests.

with test_tabs

test "a reload keeps the day, the signs and the renames" {
  tab = open_tab("/")
  hang(tab, "patel", "SALAD")
  hang(tab, "dimmock", "GEESE")
  finish_day(tab, "On to Tuesday")
  hang(tab, "okoro", "HEDGE")
  tab.reload()
  expect signs(tab) == ["GEESE", "HEDGE", "SALAD", ""]
  expect figures(tab)[2..4] == ["1 (par 0)", "2"]
  expect stamps(tab) == ["★1"]
}

test "a save that can't be read starts a new game" {
  tab = open_tab("/")
  store_text(tab, "\{nibbled")
  tab.reload()
  hang(tab, "patel", "SALAD")
  expect signs(tab) == ["HEDGE", "LEDGE", "SALAD"]
}

test "the game goes on when the browser has no room to save it" {
  tab = open_tab("/")
  tab.set_storage_full(true)
  hang(tab, "patel", "SALAD")
  hang(tab, "dimmock", "GEESE")
  expect signs(tab) == ["GEESE", "LEDGE", "SALAD"]
}
