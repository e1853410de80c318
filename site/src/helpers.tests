import json
import test_tabs { BrowserTab, css, open_blank_tab }
import ./game { Game }
import ./progress { Progress }
import ./village { Village }

// Every player's games are under this key, so it mustn't change.
const storage_key = "snails-in-the-mailbox"

// Saves a game as another tab would.
pub fn store(tab: BrowserTab, game: Game, is_heard: Bool = true) {
  var progress = Progress {}
  progress.save(game)
  tab.store(:local, storage_key, json.encode(progress), is_heard: is_heard)
}

pub fn stored(tab: BrowserTab, plan: Village) -> Game {
  text = tab.stored(:local, storage_key) else panic("the page has saved something")
  json.decode<Progress>(text).resume(plan)
}

pub fn best_score(tab: BrowserTab, id: Str) -> Int? {
  text = tab.stored(:local, storage_key) else panic("the page has saved something")
  json.decode<Progress>(text).best_scores.get(id)
}

pub fn open_game(game: Game) -> BrowserTab {
  tab = open_blank_tab()
  store(tab, game)
  tab.visit("/")
  tab
}

pub fn go_to(tab: BrowserTab, title: Str) {
  tab.click(css(".masthead [aria-haspopup]"))
  tab.click(css(".signpost b", text: title))
}

pub fn open_day(tab: BrowserTab, day: Str) { tab.click(css(".week [aria-label^={day}]")) }

pub fn go_back_to(tab: BrowserTab, day: Str) {
  open_day(tab, day)
  tab.click(css("dialog button", text: "Go back to {day}"))
  tab.click("Go back")
}

pub fn pick(tab: BrowserTab, resident: Str) { tab.click(css(".entry[data-resident={resident}]")) }

pub fn hang(tab: BrowserTab, resident: Str, name: Str) {
  pick(tab, resident)
  tab.click(css(".name", text: name))
}

pub fn signs(tab: BrowserTab) -> List<Text> { tab.texts(css(".scene .sign")) }

pub fn figures(tab: BrowserTab) -> List<Text> { tab.texts(css(".figures dd")) }

pub fn outlook_shown(tab: BrowserTab) -> Text { figures(tab)[4] }

pub fn prospects(tab: BrowserTab) -> Text { tab.texts(css(".prospects")).join("") }

pub fn speech(tab: BrowserTab) -> Text { tab.texts(css(".speech")).join("") }

pub fn send_mail(tab: BrowserTab) {
  tab.click("Send the mail")
  tab.click("Skip")
}
