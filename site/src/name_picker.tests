import test_tabs { BrowserTab, css, open_blank_tab, open_tab, wait }
import ./helpers { signs }

with test_tabs

fn name(text: Str) -> Text { css(".name", text: text) }

// Each tap lands on the same spot of the window, whatever has come to be there.
fn double_tap(tab: BrowserTab, target: Str) {
  (box, page) = (tab.bounding_box(target), tab.bounding_box(css(".page")))
  for _ in 0..2 {
    tab.finger_down(
      css(".page"),
      box.x + box.width / 2.0 - page.x,
      box.y + box.height / 2.0 - page.y,
    )
    tab.finger_up()
  }
}

test "a double click or a double tap on a name hangs that name, once" {
  set_time_limit(120s)
  (typed, is_finger) = (each("seeds", "se", ""), each(false, true))
  tab = open_blank_tab()
  if is_finger { tab.add_touch_screen() }
  tab.visit("/")
  tab.resize(if is_finger { 800 } else { 1280 }, 1400)
  tab.type("Name", typed)
  if is_finger { double_tap(tab, name("SEEDS")) } else { tab.double_click(name("SEEDS")) }
  expect signs(tab) == ["HEDGE", "LEDGE", "SEEDS"]
  tab.click("Undo")
  expect signs(tab) == ["HEDGE", "LEDGE", ""]
}

test "a click on one name and then on another hangs each in turn" {
  tab = open_tab("/")
  tab.type("Name", "seeds")
  if each(false, true) {
    for text in ["SEEDS", "DALES"] { tab.tap(name(text)) }
  } else {
    for text in ["SEEDS", "DALES"] { tab.click(name(text)) }
  }

  expect signs(tab)[2] == "DALES"
  tab.click("Undo")
  expect signs(tab)[2] == "SEEDS"
}

test "Enter hangs the name that's pointed at, though the field was never clicked" {
  tab = open_tab("/")
  helpers.pick(tab, "patel")
  tab.hover(name("SEEDS"))
  expect tab.texts(css(".tried .name")) == ["SEEDS"]
  tab.press("enter")
  expect signs(tab)[2] == "SEEDS"
}
