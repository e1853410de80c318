import test_tabs { BrowserTab, css, open_blank_tab, open_tab }
import ./fixtures { bare_largest_village, golden_week }
import ./helpers { book, hang, offered, open_game, pick, signs, take_hint, tray }
import ./residents

with test_tabs

fn offer(text: Str) -> Text { css(".name", text: text) }

fn highlighted(tab: BrowserTab) -> Text { tab.texts(css(".highlighted .name")).join(" ") }

fn marked(tab: BrowserTab, note: Str) -> Text {
  notes = tab.texts(css("[role=option] .clash"))
  offers = offered(tab)
  offers.filter(name => offers.find(name) is some(at) and notes[at] == note).join(" ")
}

test "each offered name says in words how it clashes, and can be hung all the same" {
  tab = open_tab("/")
  hang(tab, "okoro", "EAGLE")
  pick(tab, "patel")
  expect marked(tab, "✕ Taken") == "EAGLE" and marked(tab, "✕ Too alike") == "LEDGE SEDGE"
  expect marked(tab, "Fails Wed") == "LADLE" and marked(tab, "Fails Fri") == "EASEL GEESE LEASE"
  expect marked(tab, "✓ No clash") == "DALES GALES GLADE GLASS SEALS SEEDS"
  for name in ["EAGLE", "SEDGE", "LADLE"] {
    hang(tab, "patel", name)
    expect signs(tab)[2] == name
  }

  // A house's own sign isn't a clash.
  hang(tab, "patel", "SEEDS")
  expect marked(tab, "✓ No clash") == "DALES GALES GLADE GLASS SEALS SEEDS"
}

test "a name that was to fail on Wednesday is too alike once Wednesday comes" {
  tab = open_game(golden_week(2))
  expect marked(tab, "✕ Too alike").contains("LADLE") and marked(tab, "Fails Wed") == ""
}

test "a name can be typed in any case, and Enter hangs it" {
  tab = open_tab("/")
  tab.type("Name", "gl")
  expect offered(tab) == ["GLADE", "GLASS"]
  tab.press("down")
  expect book(tab)[2] == "GLASS" and signs(tab)[2] == ""
  tab.press("enter")
  expect signs(tab)[2] == "GLASS" and book(tab)[2] == "GLASS" and tab.value("Name") == ""

  // A second Enter mustn't hang whatever happens to be first in the list.
  tab.press("enter")
  expect signs(tab)[2] == "GLASS"
}

test "a name can be typed without clicking the field first" {
  tab = open_tab("/")
  pick(tab, "dimmock")
  for key in ["s", "h", "e", "l", "enter"] { tab.press(key) }

  expect signs(tab) == ["SHELL", "LEDGE", ""]
}

test "a name that can't be hung gets a reason" {
  tab = open_tab("/")
  for (typed, reason) in [
    ("shell", "To spell SHELL, the box is short of one H."),
    ("apple", "To spell APPLE, the box is short of two P’s."),
    ("lllll", "LLLLL isn’t on the list of names."),
    ("é", "No name that the box can spell starts with é."),
  ] {
    tab.type("Name", typed)
    tab.press("enter")
    expect tab.is_visible(reason) and signs(tab)[2] == ""
  }
}

test "a name that's only been looked at is forgotten" {
  tab = open_tab("/")
  tab.hover(offer("SEDGE"))
  expect book(tab)[2] == "SEDGE" and tray(tab) == "AADDDELLS"
  tab.hover(css("h1"))
  expect book(tab)[2] == ""

  tab.type("Name", "sal")
  pick(tab, "okoro")
  expect book(tab) == ["HEDGE", "LEDGE", ""] and tab.value("Name") == ""
}

test "Enter hangs the name that the pointer has picked out of those that were typed for" {
  tab = open_tab("/")
  tab.type("Name", "s")
  tab.hover(offer("SEEDS"))
  expect book(tab)[2] == "SEEDS"
  tab.press("enter")
  expect signs(tab)[2] == "SEEDS"
}

test "Enter hangs the name that's pointed at, though the field was never clicked" {
  tab = open_tab("/")
  pick(tab, "patel")
  tab.hover(offer("SEEDS"))
  expect highlighted(tab) == "SEEDS"
  tab.press("enter")
  expect signs(tab)[2] == "SEEDS"
}

test "moving the focus takes the pointer's highlight away, and gives Enter back" {
  tab = open_tab("/")
  pick(tab, "patel")
  tab.hover(offer("SEEDS"))
  expect highlighted(tab) == "SEEDS"
  tab.press("shift+tab")
  expect highlighted(tab) == ""
  tab.press("enter")
  expect tab.is_visible("A sign for Mr Okoro") and signs(tab) == ["HEDGE", "LEDGE", ""]
}

type Gesture =
  | type_s
  | type_gl
  | up
  | down
  | escape
  | point
  | point_away
  | go_to_field
  | go_to_house

type FieldGesture = Gesture where it != :go_to_house

fn perform(tab: BrowserTab, gesture: Gesture) {
  match gesture {
    :type_s => tab.type("Name", "s")
    :type_gl => tab.type("Name", "gl")
    :up | :down | :escape => tab.press(gesture.name)
    :point => tab.hover(css("[role=option]:last-child .name"))
    :point_away => tab.hover(css("h1"))
    // Going by way of a button means that the field gets the focus afresh, even if it had it.
    :go_to_field => {
      tab.focus("Hint")
      tab.focus("Name")
    }
    :go_to_house => tab.focus(css("#picked"))
  }
}

test "Enter hangs just what's shown, after any mix of keys and pointing" (
  gestures: [FieldGesture; 4],
) {
  set_time_limit(180s)
  tab = open_tab("/")
  tab.focus("Name")
  for gesture in gestures { perform(tab, gesture) }

  shown = book(tab)[2]
  expect highlighted(tab) == shown
  expect tab.value("Name").is_empty() or not shown.is_empty()
  tab.press("enter")
  expect signs(tab)[2] == shown
}

test "Enter hangs just what's highlighted, wherever the focus is" (gestures: [Gesture; 3]) {
  set_time_limit(180s)
  tab = open_tab("/")
  for gesture in gestures { perform(tab, gesture) }

  shown = highlighted(tab)
  tab.press("enter")
  expect signs(tab) == ["HEDGE", "LEDGE", shown]
}

// Each tap lands on the same spot of the window, whatever has come to be there.
fn double_tap(tab: BrowserTab, target: Str) {
  (box, page) = (tab.bounding_box(target), tab.bounding_box(css(".page")))
  for _ in 0..2 {
    tab.finger_down(
      css(".page"),
      box.x + box.width / 2.0 - page.x,
      box.y + box.height / 2.0 - page.y,
    )
    tab.finger_up()
  }
}

test "a double click or a double tap on a name hangs that name, once" {
  set_time_limit(120s)
  (typed, is_finger) = (each("seeds", "se", ""), each(false, true))
  tab = open_blank_tab()
  if is_finger { tab.add_touch_screen() }
  tab.visit("/")
  tab.resize(if is_finger { 800 } else { 1280 }, 1400)
  tab.type("Name", typed)
  if is_finger { double_tap(tab, offer("SEEDS")) } else { tab.double_click(offer("SEEDS")) }
  expect signs(tab) == ["HEDGE", "LEDGE", "SEEDS"]
  tab.click("Undo")
  expect signs(tab) == ["HEDGE", "LEDGE", ""]
}

test "a click on one name and then on another hangs each in turn" {
  tab = open_tab("/")
  tab.type("Name", "seeds")
  if each(false, true) {
    for text in ["SEEDS", "DALES"] { tab.tap(offer(text)) }
  } else {
    for text in ["SEEDS", "DALES"] { tab.click(offer(text)) }
  }

  expect signs(tab)[2] == "DALES"
  tab.click("Undo")
  expect signs(tab)[2] == "SEEDS"
}

fn open_window(width: Int, browser: Str) -> BrowserTab {
  tab = open_tab("/", browser: browser)
  tab.resize(width, 1400)
  tab
}

// On a phone, a hint's few words make way for the morning's news, and the whole shop moves down.
test "wherever a name is, a double click on it leaves the page just as one click does" {
  set_time_limit(240s)
  (width, typed, which) = (each(320, 1280), each("", "e", "se"), each("first", "last"))
  var outcomes = List<(Text, List<Text>)>()
  for clicks in ["one", "two"] {
    tab = open_window(width, clicks)
    take_hint(tab)
    pick(tab, "patel")
    tab.type("Name", typed)
    target = css("[role=option]:{which}-child .name")
    if clicks == "one" { tab.click(target) } else { tab.double_click(target) }
    screen = tab.screen()
    tab.click("Undo")
    outcomes.push((screen, signs(tab)))
  }

  expect outcomes[0] == outcomes[1]
}

// On a phone, the names move to the house that's picked, and may come under the pointer.
test "a double click on a house hangs no name" {
  set_time_limit(240s)
  tab = open_game(bare_largest_village())
  tab.resize(360, 1400)
  for resident in residents.Resident.all {
    tab.double_click(css(".entry[data-resident={resident.name}] .who"))
    expect signs(tab) == List.filled(10, "")
  }
}
