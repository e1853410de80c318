import test_tabs { BrowserTab, css, open_blank_tab, open_tab }
import ./fixtures { bare_largest_village }
import ./helpers { open_game, pick, signs, take_hint }
import ./residents

with test_tabs

fn name(text: Str) -> Text { css(".name", text: text) }

// Each tap lands on the same spot of the window, whatever has come to be there.
fn double_tap(tab: BrowserTab, target: Str) {
  (box, page) = (tab.bounding_box(target), tab.bounding_box(css(".page")))
  for _ in 0..2 {
    tab.finger_down(
      css(".page"),
      box.x + box.width / 2.0 - page.x,
      box.y + box.height / 2.0 - page.y,
    )
    tab.finger_up()
  }
}

test "a double click or a double tap on a name hangs that name, once" {
  set_time_limit(120s)
  (typed, is_finger) = (each("seeds", "se", ""), each(false, true))
  tab = open_blank_tab()
  if is_finger { tab.add_touch_screen() }
  tab.visit("/")
  tab.resize(if is_finger { 800 } else { 1280 }, 1400)
  tab.type("Name", typed)
  if is_finger { double_tap(tab, name("SEEDS")) } else { tab.double_click(name("SEEDS")) }
  expect signs(tab) == ["HEDGE", "LEDGE", "SEEDS"]
  tab.click("Undo")
  expect signs(tab) == ["HEDGE", "LEDGE", ""]
}

test "a click on one name and then on another hangs each in turn" {
  tab = open_tab("/")
  tab.type("Name", "seeds")
  if each(false, true) {
    for text in ["SEEDS", "DALES"] { tab.tap(name(text)) }
  } else {
    for text in ["SEEDS", "DALES"] { tab.click(name(text)) }
  }

  expect signs(tab)[2] == "DALES"
  tab.click("Undo")
  expect signs(tab)[2] == "SEEDS"
}

test "Enter hangs the name that's pointed at, though the field was never clicked" {
  tab = open_tab("/")
  pick(tab, "patel")
  tab.hover(name("SEEDS"))
  expect tab.texts(css(".tried .name")) == ["SEEDS"]
  tab.press("enter")
  expect signs(tab)[2] == "SEEDS"
}

fn open_window(width: Int, browser: Str) -> BrowserTab {
  tab = open_tab("/", browser: browser)
  tab.resize(width, 1400)
  tab
}

// On a phone, a hint's few words make way for the morning's news, and the whole shop moves down.
test "wherever a name is, a double click on it leaves the page just as one click does" {
  set_time_limit(240s)
  (width, typed, which) = (each(320, 1280), each("", "e", "se"), each("first", "last"))
  var outcomes = List<(Text, List<Text>)>()
  for clicks in ["one", "two"] {
    tab = open_window(width, clicks)
    take_hint(tab)
    pick(tab, "patel")
    tab.type("Name", typed)
    target = css("[role=option]:{which}-child .name")
    if clicks == "one" { tab.click(target) } else { tab.double_click(target) }
    screen = tab.screen()
    tab.click("Undo")
    outcomes.push((screen, signs(tab)))
  }

  expect outcomes[0] == outcomes[1]
}

// On a phone, the names move to the house that's picked, and may come under the pointer.
test "a double click on a house hangs no name" {
  set_time_limit(240s)
  tab = open_game(bare_largest_village())
  tab.resize(360, 1400)
  for resident in residents.Resident.all {
    tab.double_click(css(".entry[data-resident={resident.name}] .who"))
    expect signs(tab) == List.filled(10, "")
  }
}

type Gesture = type_s | down | escape | point | point_away | go_to_field | go_to_house

fn make(tab: BrowserTab, gesture: Gesture) {
  match gesture {
    :type_s => tab.type("Name", "s")
    :down | :escape => tab.press(gesture.name)
    :point => tab.hover(name("SEEDS"))
    :point_away => tab.hover(css("h1"))
    :go_to_field => tab.focus("Name")
    :go_to_house => tab.focus(css("#picked"))
  }
}

test "Enter hangs just what's highlighted, wherever the focus is" (gestures: [Gesture; 3]) {
  set_time_limit(180s)
  tab = open_tab("/")
  for gesture in gestures { make(tab, gesture) }

  highlighted = tab.texts(css(".tried .name")).join(" ")
  tab.press("enter")
  expect signs(tab) == ["HEDGE", "LEDGE", highlighted]
}
