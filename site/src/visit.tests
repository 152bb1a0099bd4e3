// Helpers for the page tests.
import json
import test_tabs { BrowserTab, css, open_blank_tab, open_tab }
import ./rules/game { Diary }
import ./rules/jobs { Trade }

// Reloads the page with this text as its save, and `older` where the earlier releases kept theirs.
pub fn load(tab: BrowserTab, save: Str?, older: Str? = none) {
  tab.store(:local, "diary", older)
  tab.store(:unsent, "diary", save)
  tab.reload()
}

pub fn open_save(save: Str?, older: Str? = none, browser: Str = "tab") -> BrowserTab {
  tab = open_tab("/", browser: browser)
  load(tab, save, older: older)
  tab
}

pub fn resume(diary: Diary, browser: Str = "tab") -> BrowserTab {
  open_save(json.encode(diary), browser: browser)
}

pub fn on_phone(width: Int, height: Int, save: Str? = none) -> BrowserTab {
  tab = open_blank_tab()
  tab.add_touch_screen()
  tab.resize(width, height)
  tab.set_frame_rate(10)
  tab.visit("/")
  if save is not none { load(tab, save) }
  tab
}

pub fn saved(tab: BrowserTab) -> Text? { tab.stored(:unsent, "diary") }

// A tab that's frozen doesn't hear of this.
pub fn save_in_another_tab(tab: BrowserTab, save: Str, is_heard: Bool = true) {
  tab.store(:unsent, "diary", save, is_heard: is_heard)
}

// This is a place in the window, whatever is there.
pub fn tap_at(tab: BrowserTab, x: F64, y: F64) {
  tab.finger_down(css("html"), x, y - tab.bounding_box(css("html")).y)
  tab.finger_up()
}

pub fn picked(tab: BrowserTab) -> List<Text> { tab.texts(css(".closer-look h2")) }
pub fn figures(tab: BrowserTab) -> List<Text> { tab.texts(css(".figures dd")) }
pub fn till(tab: BrowserTab) -> Text { figures(tab)[1] }

pub fn skip_night(tab: BrowserTab) {
  tab.click("Open for the night")
  tab.click("Skip to morning")
}

pub fn next_day(tab: BrowserTab) {
  skip_night(tab)
  tab.press("n")
}

// Picks a thing in the cutaway, and presses one of its buttons on the desk.
pub fn give_order(tab: BrowserTab, thing: Str, button: Str) {
  tab.press_in(thing, "enter")
  tab.click(button)
}

pub fn refurnish(tab: BrowserTab, room: Str) { give_order(tab, room, "Refurnish it £35") }

pub fn listed_for(tab: BrowserTab, trade: Trade) -> List<Text> {
  tab.texts(css(".for-{trade.name} .job"))
}
