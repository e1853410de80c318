import test_tabs { css, open_tab }
import ./helpers { hang, pick, warnings }

with test_tabs

test "the book marks shared letters, and says when they'll be trouble" {
  tab = open_tab("/")
  hang(tab, "patel", "SEDGE")
  expect warnings(tab) == ["Too alike", "Too alike", "Too alike"]

  // LADLE is three letters from HEDGE and two from LEDGE.
  hang(tab, "patel", "LADLE")
  expect tab.texts(css(".book .marked")) == ["D", "E", "L", "D", "E"]
  expect warnings(tab) == ["Too alike Fails Fri", "Too alike Fails Wed", ""]
  hang(tab, "patel", "SALAD")
  expect warnings(tab) == ["Too alike", "Too alike", ""]
  hang(tab, "dimmock", "GEESE")
  pick(tab, "patel")
  expect warnings(tab) == ["", "", ""]
}

test "the book marks every house that's too alike another, whichever is picked" {
  tab = open_tab("/")
  expect tab.is_visible("A sign for Dr Patel") and warnings(tab) == ["Too alike", "Too alike", ""]
  hang(tab, "patel", "SALAD")
  pick(tab, each("dimmock", "okoro", "patel"))
  expect warnings(tab) == ["Too alike", "Too alike", ""]
}

test "the book warns of later days against the picked house alone, and an offer against any" {
  tab = open_tab("/")
  hang(tab, "okoro", "EAGLE")
  hang(tab, "patel", "LADLE")
  expect warnings(tab) == ["Fails Fri", "Fails Wed", ""]
  expect tab.texts(css(".offer", showing: "LADLE")) == ["LADLE Fails Wed"]
  pick(tab, "dimmock")
  expect warnings(tab) == ["", "", "Fails Fri"]
  expect tab.texts(css(".offer", showing: "HEDGE")) == ["HEDGE Fails Fri"]
}
