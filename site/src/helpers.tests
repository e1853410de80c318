// What page tests share: the browser's save, a player's steps, and ways to read the page.
import json
import test_tabs { BrowserTab, css, open_blank_tab }
import ./game { Game }
import ./progress { Progress }
import ./village { Village }

// Every player's games are under this key, so it mustn't change.
const storage_key = "snails-in-the-mailbox"

// These three save as another tab would.
pub fn store_text(tab: BrowserTab, text: Str, is_heard: Bool = true) {
  tab.store(:local, storage_key, text, is_heard: is_heard)
}

pub fn store_progress(tab: BrowserTab, progress: Progress, is_heard: Bool = true) {
  store_text(tab, json.encode(progress), is_heard: is_heard)
}

pub fn store(tab: BrowserTab, game: Game, is_heard: Bool = true) {
  var progress = Progress {}
  progress.save(game)
  store_progress(tab, progress, is_heard: is_heard)
}

pub fn stored_text(tab: BrowserTab) -> Text {
  tab.stored(:local, storage_key) else panic("the page has saved something")
}

pub fn stored(tab: BrowserTab, plan: Village) -> Game {
  json.decode<Progress>(stored_text(tab)).resume(plan)
}

pub fn best_score(tab: BrowserTab, id: Str) -> Int? {
  json.decode<Progress>(stored_text(tab)).best_scores.get(id)
}

pub fn open_progress(progress: Progress) -> BrowserTab {
  tab = open_blank_tab()
  store_progress(tab, progress)
  tab.visit("/")
  tab
}

pub fn open_game(game: Game) -> BrowserTab {
  var progress = Progress {}
  progress.save(game)
  open_progress(progress)
}

// A player's steps.

pub fn pick(tab: BrowserTab, resident: Str) { tab.click(css(".entry[data-resident={resident}]")) }

pub fn hang(tab: BrowserTab, resident: Str, name: Str) {
  pick(tab, resident)
  tab.click(css(".name", text: name))
}

// Takes a hint that she asks about first.
pub fn take_hint(tab: BrowserTab) {
  tab.click("Hint")
  tab.click("Ask her")
}

// Takes a hint that may be free, and returns whether she asked first.
pub fn take_any_hint(tab: BrowserTab) -> ignorable Bool {
  tab.click("Hint")
  tab.is_visible("Ask her") and click_if_enabled(tab, "Ask her")
}

pub fn send_mail(tab: BrowserTab) {
  tab.click("Send the mail")
  tab.click("Skip")
}

pub fn finish_day(tab: BrowserTab, button: Str) {
  send_mail(tab)
  tab.click(button)
}

pub fn open_day(tab: BrowserTab, day: Str) { tab.click(css(".week [aria-label^={day}]")) }

pub fn go_back_to(tab: BrowserTab, day: Str) {
  open_day(tab, day)
  tab.click(css("dialog button", text: "Go back to {day}"))
  tab.click("Go back")
}

pub fn open_map(tab: BrowserTab) { tab.click(css(".masthead [aria-haspopup]")) }

pub fn go_to(tab: BrowserTab, title: Str) {
  open_map(tab)
  tab.click(css(".signpost b", text: title))
}

pub fn start_week_again(tab: BrowserTab) {
  open_map(tab)
  tab.click("Start this week again")
  tab.click("Start again")
}

// What a player can do on a Monday, for the tests that try each in turn.
pub type Move =
  | hang_a_name
  | take_down
  | undo
  | reset_day
  | take_hint
  | finish_day
  | start_again
  | look_away

// `name` is the one to hang for Dr Patel. Returns false if the move's button was disabled, or if a
// hint came with no question.
pub fn make(tab: BrowserTab, move: Move, name: Str) -> Bool {
  match move {
    :hang_a_name => hang(tab, "patel", name)
    :take_down => return click_if_enabled(tab, "Take it down")
    :undo => return click_if_enabled(tab, "Undo")
    :reset_day => return click_if_enabled(tab, "Reset day")
    :take_hint => return take_any_hint(tab)
    :finish_day => finish_day(tab, "On to Tuesday")
    :start_again => start_week_again(tab)
    :look_away => {
      here = village_shown(tab)
      go_to(tab, "Little Dampling")
      go_to(tab, here)
    }
  }

  true
}

fn click_if_enabled(tab: BrowserTab, button: Str) -> Bool {
  is_enabled = tab.is_enabled(button)
  if is_enabled { tab.click(button) }
  is_enabled
}

// What the page shows.

pub fn village_shown(tab: BrowserTab) -> Text { tab.texts(css(".masthead [aria-haspopup]"))[0] }

// What the map says of each village, while it's open.
pub fn standings(tab: BrowserTab) -> List<Text> { tab.texts(css(".standing small")) }

pub fn stamps(tab: BrowserTab) -> List<Text> { tab.texts(css(".week .stamp")) }

pub fn signs(tab: BrowserTab) -> List<Text> { tab.texts(css(".scene .sign")) }

pub fn figures(tab: BrowserTab) -> List<Text> { tab.texts(css(".figures dd")) }

pub fn outlook_shown(tab: BrowserTab) -> Text { figures(tab)[4] }

pub fn speech(tab: BrowserTab) -> Text { tab.texts(css(".speech")).join("") }

pub fn tray(tab: BrowserTab) -> Text { tab.texts(css(".tray .tile:not(.gap)")).join("") }

pub fn offered(tab: BrowserTab) -> List<Text> { tab.texts(css("[role=option] .name")) }

pub fn book(tab: BrowserTab) -> List<Text> {
  tab.texts(css(".entry .tiles")).map(tiles => tiles.replace(" ", ""))
}

pub fn warnings(tab: BrowserTab) -> List<Text> { tab.texts(css(".warning-note")) }

pub fn round_stamp(tab: BrowserTab) -> Text? { tab.attribute(css(".outcome .stamp"), "aria-label") }

pub fn prospects(tab: BrowserTab) -> Text { tab.texts(css(".prospects")).join("") }

pub fn is_in_window(tab: BrowserTab, selector: Str, height: Int) -> Bool {
  box = tab.bounding_box(css(selector))
  box.y >= 0.0 and box.y + box.height <= F64(height)
}

// The toolbar sticks to the foot of the window, so it can hide something that's in there.
pub fn is_in_sight(tab: BrowserTab, selector: Str, height: Int) -> Bool {
  toolbar_top = tab.bounding_box(css(".toolbar")).y.to_int_clamped(0, height)
  is_in_window(tab, selector, toolbar_top)
}
