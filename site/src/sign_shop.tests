import test_tabs { BrowserTab, css, open_tab }
import ./fixtures { golden_week }
import ./helpers { hang, open_game, pick, signs }

with test_tabs

fn tray(tab: BrowserTab) -> Text { tab.texts(css(".tray .tile:not(.gap)")).join("") }

fn offered(tab: BrowserTab) -> List<Text> { tab.texts(css("[role=option] .name")) }

fn book(tab: BrowserTab) -> List<Text> {
  tab.texts(css(".entry .tiles")).map(tiles => tiles.replace(" ", ""))
}

fn warnings(tab: BrowserTab) -> List<Text> { tab.texts(css(".warning-note")) }

test "the shop starts at the bare house, with the letters that aren't on a sign" {
  tab = open_tab("/")
  expect tab.is_visible("A sign for Dr Patel")
  expect tray(tab) == "AADDDDEEEGLLSS"
  expect offered(tab) == [
    "ALGAE", "DALES", "EAGLE", "EASEL", "GALES", "GEESE", "GLADE", "GLASS", "LADLE", "LEASE",
    "LEDGE", "SALAD", "SALSA", "SEALS", "SEDGE", "SEEDS",
  ]
}

test "hanging a sign takes its letters, and taking it down gives them back" {
  tab = open_tab("/")
  hang(tab, "patel", "SALAD")
  expect signs(tab) == ["HEDGE", "LEDGE", "SALAD"] and book(tab) == signs(tab)
  expect tray(tab) == "DDDEEEGLS"
  tab.click("Take it down")
  expect tray(tab) == "AADDDDEEEGLLSS" and tab.is_disabled("Take it down")
}

test "a house can reuse its own letters, but not a neighbor's" {
  tab = open_tab("/")
  expect not offered(tab).has("SHELL")
  tab.click(css(".house[data-resident=dimmock]"))
  expect offered(tab).has("SHELL")
}

test "a name can be typed in any case, and Enter hangs it" {
  tab = open_tab("/")
  tab.type("Name", "gl")
  expect offered(tab) == ["GLADE", "GLASS"]
  tab.press("down")
  expect book(tab)[2] == "GLASS" and signs(tab)[2] == ""
  tab.press("enter")
  expect signs(tab)[2] == "GLASS" and book(tab)[2] == "GLASS" and tab.value("Name") == ""

  // A second Enter mustn't hang whatever happens to be first in the list.
  tab.press("enter")
  expect signs(tab)[2] == "GLASS"
}

test "a name that can't be hung gets a reason" {
  tab = open_tab("/")
  for (typed, reason) in [
    ("shell", "To spell SHELL, the box is short of one H."),
    ("apple", "To spell APPLE, the box is short of two P’s."),
    ("lllll", "LLLLL isn’t on the list of names."),
    ("é", "No name that the box can spell starts with é."),
  ] {
    tab.type("Name", typed)
    tab.press("enter")
    expect tab.is_visible(reason) and signs(tab)[2] == ""
  }
}

test "a name that's only been looked at is forgotten" {
  tab = open_tab("/")
  tab.hover(css(".name", text: "SEDGE"))
  expect book(tab)[2] == "SEDGE" and tray(tab) == "AADDDELLS"
  tab.hover(css("h1"))
  expect book(tab)[2] == ""

  tab.type("Name", "sal")
  pick(tab, "okoro")
  expect book(tab) == ["HEDGE", "LEDGE", ""] and tab.value("Name") == ""
}

test "the book marks shared letters, and says when they'll be trouble" {
  tab = open_tab("/")
  hang(tab, "patel", "SEDGE")
  expect warnings(tab) == ["Too alike", "Too alike", "Too alike"]

  // LADLE is three letters from HEDGE and two from LEDGE.
  hang(tab, "patel", "LADLE")
  expect tab.texts(css(".book .marked")) == ["D", "E", "L", "D", "E"]
  expect warnings(tab) == ["Too alike Fails Fri", "Too alike Fails Wed", ""]
  hang(tab, "patel", "SALAD")
  expect warnings(tab) == ["Too alike", "Too alike", ""]
  hang(tab, "dimmock", "GEESE")
  pick(tab, "patel")
  expect warnings(tab) == ["", "", ""]
}

test "the book marks every house that's too alike another, whichever is picked" {
  tab = open_tab("/")
  expect tab.is_visible("A sign for Dr Patel") and warnings(tab) == ["Too alike", "Too alike", ""]
  hang(tab, "patel", "SALAD")
  pick(tab, each("dimmock", "okoro", "patel"))
  expect warnings(tab) == ["Too alike", "Too alike", ""]
}

fn marked(tab: BrowserTab, note: Str) -> Text {
  notes = tab.texts(css("[role=option] .clash"))
  offers = offered(tab)
  offers.filter(name => offers.find(name) is some(at) and notes[at] == note).join(" ")
}

test "each offered name says in words how it clashes, and can be hung all the same" {
  tab = open_tab("/")
  hang(tab, "okoro", "EAGLE")
  pick(tab, "patel")
  expect marked(tab, "✕ Taken") == "EAGLE" and marked(tab, "✕ Too alike") == "LEDGE SEDGE"
  expect marked(tab, "Fails Wed") == "LADLE" and marked(tab, "Fails Fri") == "EASEL GEESE LEASE"
  expect marked(tab, "✓ No clash") == "DALES GALES GLADE GLASS SEALS SEEDS"
  for name in ["EAGLE", "SEDGE", "LADLE"] {
    hang(tab, "patel", name)
    expect signs(tab)[2] == name
  }

  // A house's own sign isn't a clash.
  hang(tab, "patel", "SEEDS")
  expect marked(tab, "✓ No clash") == "DALES GALES GLADE GLASS SEALS SEEDS"
}

test "a name that was to fail on Wednesday is too alike once Wednesday comes" {
  tab = open_game(golden_week(2))
  expect marked(tab, "✕ Too alike").contains("LADLE") and marked(tab, "Fails Wed") == ""
}

test "Undo takes back one change, and can take back Reset day" {
  tab = open_tab("/")
  expect tab.is_disabled("Undo") and tab.is_disabled("Reset day")
  hang(tab, "patel", "SALAD")
  hang(tab, "dimmock", "GEESE")
  hang(tab, "dimmock", "GEESE")
  expect tab.is_visible("was HEDGE")
  tab.click("Reset day")
  expect signs(tab) == ["HEDGE", "LEDGE", ""] and not tab.is_visible("was HEDGE")
  tab.click("Undo")
  expect signs(tab) == ["GEESE", "LEDGE", "SALAD"]
  tab.click("Undo")
  expect signs(tab) == ["HEDGE", "LEDGE", "SALAD"]
}

test "a name can be typed without clicking the field first" {
  tab = open_tab("/")
  pick(tab, "dimmock")
  for key in ["s", "h", "e", "l", "enter"] { tab.press(key) }

  expect signs(tab) == ["SHELL", "LEDGE", ""]
}

test "Enter hangs the name that the pointer has picked out of those that were typed for" {
  tab = open_tab("/")
  tab.type("Name", "s")
  tab.hover(css(".name", text: "SEEDS"))
  expect book(tab)[2] == "SEEDS"
  tab.press("enter")
  expect signs(tab)[2] == "SEEDS"
}

type Gesture = type_s | type_gl | up | down | escape | point | point_away | leave_and_return

fn make(tab: BrowserTab, gesture: Gesture) {
  match gesture {
    :type_s => tab.type("Name", "s")
    :type_gl => tab.type("Name", "gl")
    :up | :down | :escape => tab.press(gesture.name)
    :point => tab.hover(css("[role=option]:last-child .name"))
    :point_away => tab.hover(css("h1"))
    :leave_and_return => {
      tab.focus("Hint")
      tab.focus("Name")
    }
  }
}

test "Enter hangs just what's shown, after any mix of keys and pointing" (gestures: [Gesture; 4]) {
  set_time_limit(180s)
  tab = open_tab("/")
  tab.focus("Name")
  for gesture in gestures { make(tab, gesture) }

  shown = book(tab)[2]
  expect tab.texts(css(".tried .name")).join("") == shown
  expect tab.value("Name").is_empty() or not shown.is_empty()
  tab.press("enter")
  expect signs(tab)[2] == shown
}
