// How the page gives hints. Which hint she gives is tested in hints.tests.
import test_tabs { BrowserTab, css, open_tab }
import ./fixtures { dampling_on_tuesday, golden_week, muddled_largest_village }
import ./helpers {
  go_back_to, go_to, hang, is_in_sight, open_game, prospects, round_stamp, send_mail, signs, speech,
  store, stored, take_any_hint, take_hint,
}

with test_tabs

test "a hint points at a name, and costs the gold stamp even after Undo and a reload" {
  tab = open_tab("/")
  take_hint(tab)
  name = tab.texts(css(".hinted .name"))[0]
  expect speech(tab) == "Between you and me, I’d try {name} for Mr Okoro."
  tab.click(css(".hinted"))
  expect not speech(tab).contains("Between you and me")

  // She only asks once a day.
  tab.click("Hint")
  expect speech(tab).ends_with("for Dr Patel.")
  tab.click("Undo")
  tab.reload()
  hang(tab, "patel", "SALAD")
  hang(tab, "dimmock", "GEESE")
  send_mail(tab)
  expect round_stamp(tab) == "Red stamp, 1 rename"
  expect speech(tab).ends_with("We did that one together, so it’s a red stamp.")
}

test "a hint that's turned down is free, and so is one when the signs can't be bettered" {
  tab = open_tab("/")
  tab.click("Hint")
  tab.click("Cancel")
  expect tab.count(css(".hinted")) == 0
  hang(tab, "okoro", "EAGLE")
  hang(tab, "patel", "SEEDS")
  tab.click("Hint")
  expect speech(tab) == "You don’t need my help, dear. Send the mail!"
  send_mail(tab)
  expect tab.count(css(".outcome .stamp.gold")) == 1
}

test "signs that win with a cost get a hint like any other" {
  tab = open_tab("/")
  hang(tab, "okoro", "LADLE")
  hang(tab, "patel", "LEASE")
  tab.click("Hint")
  tab.click("Cancel")
  send_mail(tab)
  expect tab.count(css(".outcome .stamp.gold")) == 1
  expect prospects(tab).starts_with("Outlook 3, cost 2.")

  tab.click("Keep working")
  take_hint(tab)
  for _ in 0..2 {
    tab.click(css(".hinted"))
    tab.click("Hint")
  }

  expect speech(tab).ends_with("Send the mail!")
  expect not signs(tab).has("LADLE") and not signs(tab).has("LEASE")
  send_mail(tab)
  expect round_stamp(tab) == "Red stamp, 1 rename"
  expect prospects(tab).starts_with("Outlook 1, cost 0.")
}

test "following her on Chipping Drizzle's Monday takes three names, in this order" {
  tab = open_tab("/")
  go_to(tab, "Chipping Drizzle")
  take_hint(tab)
  for words in ["EAGER for Mrs Dimmock", "GREEN for Dr Patel", "TENET for Miss Tibbs"] {
    expect speech(tab) == "Between you and me, I’d try {words}."
    tab.click(css(".hinted"))
    tab.click("Hint")
  }

  expect speech(tab).ends_with("Send the mail!")
  expect signs(tab) == ["EAGER", "CRATE", "GREEN", "GRACE", "TENET"]
  send_mail(tab)
  expect round_stamp(tab) == "Red stamp, 2 renames"
  expect prospects(tab).starts_with("Outlook 3, cost 0.")
}

test "a hint that was asked for yesterday doesn't cost today's stamp" {
  tab = open_tab("/")
  tab.click("Hint")
  game = dampling_on_tuesday()
  store(tab, game)
  tab.click("Ask her")
  expect stored(tab, game.village) == game and speech(tab).starts_with("It’s Tuesday.")
}

test "a day that's gone back to for its cost gets a hint, and the same one after a reload" {
  tab = open_game(golden_week(3))
  go_back_to(tab, "Wednesday")
  take_hint(tab)
  advice = speech(tab)
  expect ["DALES", "GALES", "SALAD", "SALSA"].any(
    name => advice.ends_with("try {name} for Miss Tibbs.")
  )
  tab.reload()
  tab.click("Hint")
  expect speech(tab) == advice
}

fn scroll_to_foot(tab: BrowserTab) { tab.scroll_by(css(".toolbar"), 0.0, 5000.0) }

test "asking for the same hint again brings her words back into sight, and is still free" {
  set_time_limit(120s)
  (width, height) = each((360, 640), (844, 340))
  tab = open_tab("/")
  tab.resize(width, height)
  hang(tab, "okoro", "EAGLE")
  hang(tab, "patel", "SEEDS")
  for _ in 0..2 {
    scroll_to_foot(tab)
    expect not is_in_sight(tab, ".speech", height)
    tab.tap("Hint")
    expect speech(tab) == "You don’t need my help, dear. Send the mail!"
    expect is_in_sight(tab, ".speech", height) and tab.count(css("dialog")) == 0
  }

  send_mail(tab)
  expect tab.count(css(".outcome .stamp.gold")) == 1
}

test "from a muddle to a win, every hint comes into sight each time that it's asked for" {
  set_time_limit(240s)
  (width, height) = each((360, 640), (844, 340))
  var kinds = Set<Text>()
  tab = open_game(muddled_largest_village())
  tab.resize(width, height)
  while not kinds.has("You") {
    for _ in 0..2 {
      scroll_to_foot(tab)
      take_any_hint(tab)
      expect is_in_sight(tab, ".speech", height)
    }

    first_word = copy speech(tab).cut(' ').0
    kinds.add(first_word)
    if first_word == "Between" { tab.click(css(".hinted")) }
    if first_word == "I’d" { tab.click("Take it down") }
  }

  // She suggested a name, had a sign taken down, and said to send the mail.
  expect kinds.size == 3
}
