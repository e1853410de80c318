import test_tabs { BrowserTab, css, open_tab, wait }
import ./county
import ./fixtures { dampling_on_tuesday, golden_week, muddled_largest_village, on_day, with_signs }
import ./helpers {
  figures, finish_day, hang, open_game, outlook_shown, pick, prospects, round_stamp, send_mail,
  signs, speech, stamps, start_week_again, store,
}

with test_tabs

fn verdicts(tab: BrowserTab) -> List<Text> { tab.texts(css(".verdict")) }

// A verdict asks after each of the names that the postmistress lists as "A, B or C".
fn lost(owners: [Str], candidates: Str) -> List<Text> {
  owners.map(owner => "For {owner} {candidates.replace(",", "?").replace(" or ", "? ")}?")
}

fn survivors(tab: BrowserTab) -> List<Text> {
  tab.texts(css(".envelope")).map(letters => letters.replace(" ", ""))
}

test "a failed delivery shows its holes and the names that collided" {
  tab = open_tab("/")
  hang(tab, "patel", "SALAD")
  send_mail(tab)
  expect survivors(tab) == ["EDGE", "EDGE", "ALAD"]
  expect tab.count(css(".envelope[aria-label='?EDGE']")) == 2
  both = "Mrs Dimmock’s HEDGE or Mr Okoro’s LEDGE"
  expect verdicts(tab) == lost(["Mrs Dimmock", "Mr Okoro"], both) + ["SALAD, to Dr Patel"]
  expect tab.texts(css(".outcome")) == ["1 of 3 delivered"]
  expect speech(tab).starts_with("“?EDGE” was for Mrs Dimmock, but it could be {both}.")
  expect (tab.count(css(".puzzled")), tab.count(css(".arrived"))) == (2, 1)
  expect not tab.is_visible("On to Tuesday")
}

test "three houses can collide at once, even with the same name" {
  name = each("SEDGE", "LEDGE")
  tab = open_tab("/")
  hang(tab, "patel", name)
  send_mail(tab)
  all_three = "Mrs Dimmock’s HEDGE, Mr Okoro’s LEDGE or Dr Patel’s {name}"
  expect verdicts(tab) == lost(["Mrs Dimmock", "Mr Okoro", "Dr Patel"], all_three)
  expect tab.count(css(".trail")) == 3
}

fn trails(tab: BrowserTab, from: Int, to: Int) -> Int {
  tab.count(css(".trail[data-houses='{from} {to}']"))
}

test "when six houses collide, each envelope names all six, and a trail joins every two" {
  tab = open_game(muddled_largest_village())
  send_mail(tab)
  all_six = "Mrs Dimmock’s TONER, Mr Okoro’s RACER, Dr Patel’s ENTER, the Vicar’s EAGER, Miss Tibbs’s OTTER or Old Ned’s ETHER"
  expect survivors(tab)[..6] == List.filled(6, "ER")
  expect verdicts(tab)
    == lost(["Mrs Dimmock", "Mr Okoro", "Dr Patel", "the Vicar", "Miss Tibbs", "Old Ned"], all_six)
      + ["CHART, to Granny Wu", "For Ms Novak Mr Okoro’s RACER? Ms Novak’s RANGE?"]
      + ["COCOA, to the Twins", "NOTCH, to the Captain"]
  expect speech(tab)
    .starts_with("“???ER” was for Mrs Dimmock, but it could be {all_six}. I won’t guess!")
  expect tab.texts(css(".outcome")) == ["3 of 10 delivered"]
  for to in 0..6 {
    for from in 0..to { expect trails(tab, from, to) == 1 }
  }

  // RACER's own envelope doesn't show its mix-up with RANGE.
  expect trails(tab, 1, 7) == 1 and tab.count(css(".trail")) == 16

  // Only the trails that lead to a changed sign go.
  tab.click("Back to the signs")
  pick(tab, "okoro")
  tab.click("Take it down")
  expect (tab.count(css(".trail")), tab.count(css(".puzzled"))) == (10, 5)
}

test "a trail stays between two houses until one is renamed" {
  tab = open_tab("/")
  hang(tab, "patel", "SALAD")
  send_mail(tab)
  tab.click("Back to the signs")
  expect tab.is_visible("A sign for Mrs Dimmock")
  expect tab.attribute(css(".trail"), "data-houses") == "0 1"
  hang(tab, "okoro", "GEESE")
  expect tab.count(css(".trail, .puzzled")) == 0
}

test "a trail isn't drawn on a later day, though the same two signs are up again" {
  tab = open_tab("/")
  hang(tab, "patel", "SALAD")
  send_mail(tab)
  expect tab.count(css(".trail")) == 1
  store(tab, with_signs(dampling_on_tuesday(), "HEDGE LEDGE SALAD -"))
  expect signs(tab) == ["HEDGE", "LEDGE", "SALAD", ""] and tab.count(css(".trail")) == 0
}

test "four snails leave one letter, and that's enough to mix up two names" {
  friday = on_day(county.villages[3], 4)
  tab = open_game(with_signs(friday, "TAPER ORATE SPORT ETHOS PETAL MOTTO"))
  expect figures(tab)[..2] == ["4 letters", "all 5 places"]
  send_mail(tab)
  expect survivors(tab) == ["R", "T", "T", "S", "T", "T"]
  expect verdicts(tab) == [
    "TAPER, to Mrs Dimmock",
    "For Mr Okoro Mr Okoro’s ORATE? Old Ned’s MOTTO?",
    "SPORT, to Dr Patel",
    "ETHOS, to the Vicar",
    "For Miss Tibbs Miss Tibbs’s PETAL? Old Ned’s MOTTO?",
    "For Old Ned Mr Okoro’s ORATE? Old Ned’s MOTTO?",
  ]
}

test "the mail waits until every house has a sign" {
  tab = open_tab("/")
  pick(tab, "okoro")
  tab.click("Send the mail")
  expect tab.is_visible("There’s no sign yet for Dr Patel. Every house needs a name.")
  expect tab.is_visible("A sign for Dr Patel") and verdicts(tab).is_empty()
}

test "a round plays out by itself, and a good one leads to the next day" {
  tab = open_tab("/")
  hang(tab, "patel", "SALAD")
  hang(tab, "dimmock", "GEESE")
  tab.click("Send the mail")
  expect not tab.is_visible("On to Tuesday")
  wait(4s)
  expect tab.count(css(".outcome .stamp.gold")) == 1 and tab.is_focused("On to Tuesday")
  tab.click("On to Tuesday")
  expect signs(tab) == ["GEESE", "LEDGE", "SALAD", ""]
  expect tab.is_visible("A sign for the Vicar") and tab.is_disabled("Undo")
  expect figures(tab) == ["1 letter", "2+ places", "0 (par 0)", "1", "2"]
  expect stamps(tab) == ["★1"]
  expect speech(tab)
    == "It’s Tuesday. Say hello to the Vicar. The sign painter has left us one A, one E, one L and two S’s. It can be done without renaming anyone."
}

test "with reduced motion, a round's result is there at once" {
  tab = open_tab("/")
  tab.set_reduced_motion(true)
  hang(tab, "okoro", "EAGLE")
  hang(tab, "patel", "SEEDS")
  tab.click("Send the mail")
  expect not tab.is_visible("Skip") and tab.is_visible("On to Tuesday")
  expect tab.has_text(css(".outcome"), "3 of 3 delivered")
  expect round_stamp(tab) == "Gold stamp, 1 rename"
  expect prospects(tab).starts_with("Outlook 1, cost 0.")
}

test "a day that took too many renames earns a red stamp, and can be tried again" {
  tab = open_tab("/")
  hang(tab, "patel", "SALAD")
  hang(tab, "dimmock", "GEESE")
  hang(tab, "okoro", "HEDGE")
  send_mail(tab)
  expect round_stamp(tab) == "Red stamp, 2 renames"
  tab.click("Keep working")
  hang(tab, "okoro", "LEDGE")
  send_mail(tab)
  expect round_stamp(tab) == "Gold stamp, 1 rename"
}

test "clicking a house in the middle of a round goes back to its sign" {
  tab = open_tab("/")
  hang(tab, "patel", "SALAD")
  tab.click("Send the mail")
  tab.click(css(".house[data-resident=okoro]"))
  expect tab.is_visible("A sign for Mr Okoro")
  wait(10s)
  expect tab.is_visible("A sign for Mr Okoro")
}

test "an old round doesn't come back when the same signs are hung again" {
  tab = open_tab("/")
  hang(tab, "patel", "SALAD")
  send_mail(tab)
  start_week_again(tab)
  hang(tab, "patel", "SALAD")
  expect tab.is_visible("A sign for Dr Patel")
}

test "a winning round shows its signs' outlook and cost, and the figures wait for the next day" {
  (okoro, patel, words) = each(
    (
      "EAGLE",
      "SEEDS",
      "Outlook 1, cost 0. No other signs would leave the week with fewer renames.",
    ),
    (
      "ALGAE",
      "SEEDS",
      "Outlook 2, cost 1. With these signs the week takes at least two renames. Other signs could save one over the whole week.",
    ),
    (
      "LADLE",
      "LEASE",
      "Outlook 3, cost 2. With these signs the week takes at least three renames. Other signs could save two over the whole week.",
    ),
  )
  tab = open_tab("/")
  expect outlook_shown(tab) == "1"
  hang(tab, "okoro", okoro)
  hang(tab, "patel", patel)
  send_mail(tab)
  expect prospects(tab) == words and outlook_shown(tab) == "1"
  tab.click("Keep working")
  expect prospects(tab) == "" and outlook_shown(tab) == "1"

  // Looking was free.
  finish_day(tab, "On to Tuesday")
  expect stamps(tab) == ["★1"] and words.starts_with("Outlook {outlook_shown(tab)},")
}

test "on a gold day that has a cost, the praise is for today and the saving is for the week" {
  tab = open_tab("/")
  hang(tab, "okoro", "LADLE")
  hang(tab, "patel", "LEASE")
  send_mail(tab)
  expect speech(tab)
    == "Every envelope delivered, and it couldn’t have been done with fewer renames today. That’s a gold stamp!"
  expect prospects(tab).ends_with("Other signs could save two over the whole week.")
}

test "a later day's cost is counted from that morning's outlook, and not from the perfect score" {
  tab = open_game(with_signs(golden_week(3), "HEDGE EAGLE SEEDS GLADE EASEL LARGE"))
  send_mail(tab)
  expect outlook_shown(tab) == "2" and prospects(tab).starts_with("Outlook 3, cost 1.")
}

test "a round that loses mail has no outlook" {
  tab = open_tab("/")
  hang(tab, "patel", "SALAD")
  send_mail(tab)
  expect tab.is_visible("Back to the signs") and prospects(tab) == ""
}
