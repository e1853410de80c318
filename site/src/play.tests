import test_tabs { css, open_tab }
import ./helpers { figures, hang, send_mail, signs }

with test_tabs

test "a reload keeps the day, the signs and the renames" {
  tab = open_tab("/")
  hang(tab, "patel", "SALAD")
  hang(tab, "dimmock", "GEESE")
  send_mail(tab)
  tab.click("On to Tuesday")
  hang(tab, "okoro", "HEDGE")
  tab.reload()
  expect signs(tab) == ["GEESE", "HEDGE", "SALAD", ""]
  expect figures(tab)[2..] == ["1 (par 0)", "2"]
  expect tab.texts(css(".week .stamp")) == ["★1"]
}

test "two tabs play the same game, and neither can undo the other's move" {
  first = open_tab("/")
  second = open_tab("/")
  hang(first, "patel", "SALAD")
  hang(second, "dimmock", "GEESE")
  expect signs(first) == ["GEESE", "LEDGE", "SALAD"] and first.is_disabled("Undo")

  // Both send the mail, but Monday is only finished once.
  send_mail(first)
  send_mail(second)
  first.click("On to Tuesday")
  expect second.is_visible("A sign for the Vicar") and second.count(css(".week .stamp")) == 1
}

test "a save that can't be read starts a new game" {
  tab = open_tab("/")
  tab.store(:local, "snails-in-the-mailbox", "\{nibbled")
  tab.reload()
  hang(tab, "patel", "SALAD")
  expect signs(tab) == ["HEDGE", "LEDGE", "SALAD"]
}

test "the game goes on when the browser has no room to save it" {
  tab = open_tab("/")
  tab.set_storage_full(true)
  hang(tab, "patel", "SALAD")
  hang(tab, "dimmock", "GEESE")
  expect signs(tab) == ["GEESE", "LEDGE", "SALAD"]
}

test "a hint points at a name, and costs the gold stamp even after Undo and a reload" {
  tab = open_tab("/")
  tab.click("Hint")
  tab.click("Ask her")
  name = tab.texts(css(".hinted"))[0]
  expect helpers.speech(tab) == "Between you and me, I’d try {name} for Mr Okoro."
  tab.click(css(".hinted"))
  expect not helpers.speech(tab).contains("Between you and me")

  // She only asks once a day.
  tab.click("Hint")
  expect helpers.speech(tab).ends_with("for Dr Patel.")
  tab.click("Undo")
  tab.reload()
  hang(tab, "patel", "SALAD")
  hang(tab, "dimmock", "GEESE")
  send_mail(tab)
  expect tab.attribute(css(".outcome .stamp"), "aria-label") == "Red stamp, 1 rename"
}

test "a hint that's turned down is free, and so is one when the day is already won" {
  tab = open_tab("/")
  tab.click("Hint")
  tab.click("Cancel")
  expect tab.count(css(".hinted")) == 0
  hang(tab, "patel", "SALAD")
  hang(tab, "dimmock", "GEESE")
  tab.click("Hint")
  expect helpers.speech(tab) == "You don’t need my help, dear. Send the mail!"
  send_mail(tab)
  expect tab.count(css(".outcome .stamp.gold")) == 1
}
