import test_tabs { css, open_tab }
import ./helpers { figures, hang, speech }

with test_tabs

test "the first morning says what's wrong, and what the week holds" {
  tab = open_tab("/")
  expect speech(tab).starts_with("HEDGE or LEDGE? The snails eat one letter")
  expect speech(tab).ends_with("It can be done with one rename.")
  expect tab.texts(css(".week li")) == ["Mon 3 1", "Tue 4 1", "Wed 5 2", "Thu 6 2", "Fri 6 3"]
  expect tab.texts(css(".week [aria-current] b")) == ["Mon"]
}

test "the figures count renames, but not a new house's first name" {
  tab = open_tab("/")
  hang(tab, "patel", "SALAD")
  expect figures(tab) == ["1 letter", "2+ places", "0 (par 1)", "0", "1"]
  hang(tab, "dimmock", "GEESE")
  expect figures(tab) == ["1 letter", "2+ places", "1 (par 1)", "1", "1"]
  hang(tab, "dimmock", "HEDGE")
  expect figures(tab) == ["1 letter", "2+ places", "0 (par 1)", "0", "1"]
}
