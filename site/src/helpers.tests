import test_tabs { BrowserTab, css }

pub fn pick(tab: BrowserTab, resident: Str) { tab.click(css(".entry[data-resident={resident}]")) }

pub fn hang(tab: BrowserTab, resident: Str, name: Str) {
  pick(tab, resident)
  tab.click(css(".name", text: name))
}

pub fn signs(tab: BrowserTab) -> List<Text> { tab.texts(css(".scene .sign")) }

pub fn figures(tab: BrowserTab) -> List<Text> { tab.texts(css(".figures dd")) }

pub fn speech(tab: BrowserTab) -> Text { tab.texts(css(".speech")).join("") }

pub fn send_mail(tab: BrowserTab) {
  tab.click("Send the mail")
  tab.click("Skip")
}
