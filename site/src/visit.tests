// Helpers for the page tests.
import json
import test_tabs { BrowserTab, css, open_tab }
import ./rules/game { Diary }
import ./rules/jobs { Trade }

pub fn resume(diary: Diary, browser: Str = "tab") -> BrowserTab {
  tab = open_tab("/", browser: browser)
  tab.store(:unsent, "diary", json.encode(diary))
  tab.reload()
  tab
}

pub fn figures(tab: BrowserTab) -> List<Text> { tab.texts(css(".figures dd")) }
pub fn till(tab: BrowserTab) -> Text { figures(tab)[1] }

pub fn skip_night(tab: BrowserTab) {
  tab.click("Open for the night")
  tab.click("Skip to morning")
}

pub fn next_day(tab: BrowserTab) {
  skip_night(tab)
  tab.press("n")
}

pub fn refurnish(tab: BrowserTab, room: Str) {
  tab.press_in(room, "enter")
  tab.click("Refurnish it £35")
}

pub fn book(tab: BrowserTab, thing: Str, order: Str) {
  tab.press_in(thing, "enter")
  tab.click(order)
}

pub fn listed_for(tab: BrowserTab, trade: Trade) -> List<Text> {
  tab.texts(css(".for-{trade.name} .job"))
}
