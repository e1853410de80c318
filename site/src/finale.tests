import test_tabs { BrowserTab, css, open_tab }
import ./county
import ./fixtures { finished_week, golden_week, ninth_of_january, played }
import ./helpers {
  figures, finish_day, hang, open_game, open_map, open_progress, signs, speech, standings,
  store_text, stored, village_shown, warnings,
}
import ./progress { Progress }

with test_tabs, Clock = ninth_of_january()

// Plays Little Dampling. Thursday's SHARD shares two letters with SALAD, so it has to go on Friday.
fn play_the_week(tab: BrowserTab) {
  hang(tab, "dimmock", "SEEDS")
  hang(tab, "patel", "GLADE")
  finish_day(tab, "On to Tuesday")
  hang(tab, "vicar", "SALAD")
  finish_day(tab, "On to Wednesday")
  expect speech(tab).contains("now the snails eat two letters!")
    and tab.count(css(".scene .snail")) == 2
  hang(tab, "tibbs", "EAGLE")
  finish_day(tab, "On to Thursday")
  hang(tab, "ned", "SHARD")
  expect warnings(tab) == ["", "", "", "Fails Fri", "", ""]
  finish_day(tab, "On to Friday")
  expect figures(tab) == ["3 letters", "4+ places", "0 (par 1)", "1", "2"]
  hang(tab, "ned", "LASER")
  finish_day(tab, "Finish the week")
}

test "a finished week shows its stamps and its score, which can be copied" {
  tab = open_tab("/")
  play_the_week(tab)
  expect tab.texts(css(".album .stamp")) == ["★1", "★0", "★0", "★0", "★1"]
  expect tab.texts(css(".score")) == ["2 renames all week"]
  expect tab.is_visible("Your best is 2. A perfect week takes 1.")
  tab.click("Copy result")
  expect tab.copied() == "🐌 Snails in the Mailbox\nLittle Dampling: 2 renames\n🟨🟨🟨🟨🟨"

  tab.click("Next village")
  expect signs(tab) == ["STARE", "SPARE", "START", ""]
}

test "the finale shows each day's cost, and offers the first day that had one" {
  tab = open_game(golden_week())
  expect tab.count(css(".album .stamp.gold")) == 5
  expect tab.texts(css(".score")) == ["3 renames all week"]
  expect tab.texts(css(".cost")) == ["cost 0", "cost 0", "cost 1", "cost 1", "cost 0"]
  expect speech(tab).contains("Wednesday was the first day that cost you something.")

  tab.click("Go back to Wednesday")
  tab.click("Cancel")
  expect stored(tab, golden_week().village) == golden_week()
  tab.click("Go back to Wednesday")
  tab.click("Go back")
  expect speech(tab).starts_with("It’s Wednesday.") and tab.count(css(".week .stamp")) == 2
}

test "only a week with the perfect score is called perfect, and offers no day to go back to" {
  (sixth, is_perfect) = each(("LASER", true), ("SHARD", false))
  five = "SEEDS LEDGE GLADE SALAD EAGLE"
  days = [five[..17], five[..23], five, "{five} {sixth}", "{five} LASER"]
  tab = open_game(played(golden_week().village, days))
  expect speech(tab).starts_with("A perfect week!") == is_perfect
  expect tab.texts(css(".second-try")) == if is_perfect { [] } else { ["Go back to Thursday"] }
}

test "a stamp of the finale opens its day" {
  tab = open_game(golden_week())
  tab.click(css(".album li:last-child button"))
  expect tab.texts(css("#day-title")) == ["Friday"] and tab.count(css(".renames li")) == 2
}

test "an earlier, better week stays the best" {
  tab = open_tab("/")
  store_text(tab, `{"best_scores": {"dampling": 1}}`)
  play_the_week(tab)
  expect tab.is_visible("Your best is 1. A perfect week takes 1.")
}

test "playing again starts from the old signs, and keeps the best score" {
  tab = open_tab("/")
  play_the_week(tab)
  tab.click("Play again")
  tab.click("Start again")
  expect signs(tab) == ["HEDGE", "LEDGE", ""] and tab.count(css(".stamp")) == 0
  open_map(tab)
  expect standings(tab)[..2] == ["Best: 2 renames", "Not started"]
}

test "Next village leads to the first that has no best score, if there is one" {
  others: List<Text> = ["dampling", "slithering", "drizzle", "2027-01-09"]
  (scored, next) = each((0, "Little Dampling"), (3, "Middle Sogworth"), (4, ""))
  var progress = Progress { best_scores: Map.of(others[..scored], id => (id, 5)) }
  progress.save(finished_week(county.villages[3]))
  tab = open_progress(progress)
  expect tab.is_visible("Great Munching gets its mail")
  expect tab.is_visible("Next village") == not next.is_empty()
  if not next.is_empty() {
    tab.click("Next village")
    expect village_shown(tab) == next
  }
}
