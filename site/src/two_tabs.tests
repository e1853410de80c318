// Two tabs that play at the same time.
import test_tabs { css, open_tab }
import ./county
import ./fixtures { dampling_on_tuesday, sign_texts, signs_of }
import ./game { Game }
import ./helpers {
  Move, go_to, hang, make, pick, send_mail, signs, speech, start_week_again, store, store_progress,
  stored, take_hint,
}
import ./progress { Progress }

with test_tabs

test "two tabs play the same game, and neither can undo the other's move" {
  first = open_tab("/")
  second = open_tab("/")
  hang(first, "patel", "SALAD")
  hang(second, "dimmock", "GEESE")
  expect signs(first) == ["GEESE", "LEDGE", "SALAD"] and first.is_disabled("Undo")

  // Both send the mail, but Monday is only finished once.
  send_mail(first)
  send_mail(second)
  first.click("On to Tuesday")
  expect second.is_visible("A sign for the Vicar") and second.count(css(".week .stamp")) == 1
}

test "Reset day can still be undone after a look at another village in another tab" {
  first = open_tab("/")
  hang(first, "patel", "SALAD")
  first.click("Reset day")
  go_to(open_tab("/"), "Chipping Drizzle")
  first.click("Undo")
  expect signs(first) == ["HEDGE", "LEDGE", "SALAD"]
}

type Detour = stay_here | other_tab_comes_here | other_tab_plays | other_tab_starts_again

test "Undo, the picked house and the hint outlast whatever leaves this game as it is" {
  (tab, other) = (open_tab("/"), open_tab("/"))
  go_to(other, "Chipping Drizzle")
  hang(other, "tibbs", "TENET")
  hang(tab, "patel", "SALAD")
  take_hint(tab)
  pick(tab, "dimmock")
  before = tab.screen()
  match Detour.all[each(0..Detour.all.size)] {
    :stay_here => go_to(tab, "Little Dampling")
    :other_tab_comes_here => go_to(other, "Little Dampling")
    :other_tab_plays => other.click("Take it down")
    :other_tab_starts_again => start_week_again(other)
  }

  expect tab.is_enabled("Undo") and speech(tab).starts_with("Between you and me")
  expect tab.screen() == before
}

test "a tab that hasn't heard of another's day doesn't wipe it out" {
  tab = open_tab("/")
  store(tab, dampling_on_tuesday(), is_heard: false)
  hang(tab, "patel", "GLASS")
  expect stored(tab, county.villages[0]) == dampling_on_tuesday()
}

test "any move in a tab that's behind leaves the saved game alone, and catches the tab up" {
  tab = open_tab("/")
  hang(tab, "patel", "SALAD")
  hang(tab, "dimmock", "GEESE")
  hang(tab, "okoro", "HEDGE")

  // The other tab has won the day, changed a sign, or only taken a hint.
  var newer = stored(tab, county.villages[0])
  match each(0..3) {
    0 => newer = dampling_on_tuesday()
    1 => expect newer.hang(signs_of("GEESE - SALAD"))
    else => newer.note_hint()
  }

  store(tab, newer, is_heard: false)
  moves = Move.all.filter(move => move != :look_away)
  expect make(tab, moves[each(0..moves.size)], "LADLE")
  expect stored(tab, newer.village) == newer
  expect signs(tab) == sign_texts(newer) and tab.is_disabled("Undo")
}

test "a move is kept, with Undo, beside one in another village that the tab hasn't heard of" {
  tab = open_tab("/")
  hang(tab, "patel", "SALAD")
  var elsewhere = Game(county.villages[1]), both = Progress {}
  elsewhere.note_hint()
  both.save(elsewhere)
  both.save(stored(tab, county.villages[0]))
  store_progress(tab, both, is_heard: false)
  hang(tab, "dimmock", "GEESE")
  expect signs(tab) == ["GEESE", "LEDGE", "SALAD"]
  expect stored(tab, elsewhere.village) == elsewhere
  for _ in 0..2 { tab.click("Undo") }

  expect signs(tab) == ["HEDGE", "LEDGE", ""]
}
