import test_tabs { BrowserTab, css, open_tab }
import ./fixtures { muddled_largest_village }
import ./helpers { hang, is_in_sight, open_game, send_mail, speech, take_any_hint }

with test_tabs

fn scroll_to_foot(tab: BrowserTab) { tab.scroll_by(css(".toolbar"), 0.0, 5000.0) }

test "asking for the same hint again brings her words back into sight, and is still free" {
  set_time_limit(120s)
  (width, height) = each((360, 640), (844, 340))
  tab = open_tab("/")
  tab.resize(width, height)
  hang(tab, "okoro", "EAGLE")
  hang(tab, "patel", "SEEDS")
  for _ in 0..2 {
    scroll_to_foot(tab)
    expect not is_in_sight(tab, ".speech", height)
    tab.tap("Hint")
    expect speech(tab) == "You don’t need my help, dear. Send the mail!"
    expect is_in_sight(tab, ".speech", height) and tab.count(css("dialog")) == 0
  }

  send_mail(tab)
  expect tab.count(css(".outcome .stamp.gold")) == 1
}

test "from a muddle to a win, every hint comes into sight each time that it's asked for" {
  set_time_limit(240s)
  (width, height) = each((360, 640), (844, 340))
  var kinds = Set<Text>()
  tab = open_game(muddled_largest_village())
  tab.resize(width, height)
  while not kinds.has("You") {
    for _ in 0..2 {
      scroll_to_foot(tab)
      take_any_hint(tab)
      expect is_in_sight(tab, ".speech", height)
    }

    first_word = copy speech(tab).cut(' ').0
    kinds.add(first_word)
    if first_word == "Between" { tab.click(css(".hinted")) }
    if first_word == "I’d" { tab.click("Take it down") }
  }

  // She suggested a name, had a sign taken down, and said to send the mail.
  expect kinds.size == 3
}
