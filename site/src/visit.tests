// Helpers for the page tests.
import json
import test_tabs { BrowserTab, css, open_blank_tab, open_tab }
import ./rules/game { Diary }
import ./rules/jobs { Trade }

pub fn resume(diary: Diary, browser: Str = "tab") -> BrowserTab {
  tab = open_tab("/", browser: browser)
  tab.store(:unsent, "diary", json.encode(diary))
  tab.reload()
  tab
}

// A touch screen, with this text as its save.
pub fn on_phone(width: Int, height: Int, save: Text? = none) -> BrowserTab {
  tab = open_blank_tab()
  tab.add_touch_screen()
  tab.resize(width, height)
  tab.set_frame_rate(10)
  tab.visit("/")
  if save is not none {
    tab.store(:unsent, "diary", save)
    tab.reload()
  }

  tab
}

// This is a place in the window, whatever is there.
pub fn tap_at(tab: BrowserTab, x: F64, y: F64) {
  tab.finger_down(css("html"), x, y - tab.bounding_box(css("html")).y)
  tab.finger_up()
}

pub fn picked(tab: BrowserTab) -> List<Text> { tab.texts(css(".closer-look h2")) }
pub fn figures(tab: BrowserTab) -> List<Text> { tab.texts(css(".figures dd")) }
pub fn till(tab: BrowserTab) -> Text { figures(tab)[1] }

pub fn skip_night(tab: BrowserTab) {
  tab.click("Open for the night")
  tab.click("Skip to morning")
}

pub fn next_day(tab: BrowserTab) {
  skip_night(tab)
  tab.press("n")
}

pub fn refurnish(tab: BrowserTab, room: Str) {
  tab.press_in(room, "enter")
  tab.click("Refurnish it £35")
}

pub fn book(tab: BrowserTab, thing: Str, order: Str) {
  tab.press_in(thing, "enter")
  tab.click(order)
}

pub fn listed_for(tab: BrowserTab, trade: Trade) -> List<Text> {
  tab.texts(css(".for-{trade.name} .job"))
}
