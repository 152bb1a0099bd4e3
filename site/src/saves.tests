// Every test of the save: reloads, other tabs, damage, editions, older games and the notices.
import json
import test_tabs { BrowserTab, TabStorageArea, css, open_tab, role, wait }
import ./rules/game { Diary, in_edition, todays_edition }
import ./rules/players
import ./visit {
  figures, load, on_phone, open_save, resume, save_in_another_tab, saved, skip_night, till,
}

with test_tabs

// Nights with no orders, saved before there were editions. The thirteenth ends in ruin.
pub fn idle_game(nights: Int) -> Text {
  `{"seed":1871,"moves":[` + List.filled(nights, `"open_doors"`).join(",") + `]}`
}

// These two are from then too. There isn't enough in the till for the wing.
const left_in_the_morning = `{"seed":1871,"moves":["open_doors"],"has_news":true}`

const porter_and_wing =
  `{"seed":1871,"moves":[{"order":"hire_porter"},{"order":{"build":"west_wing"}}]}`

// It had £104 in the till, when Swan's three pints cost £7.
const from_edition_2 =
  `{"seed":1871,"edition":2,"moves":[{"order":{"place_bucket":10}},"open_doors"]}`

const from_a_later_release =
  `{"seed":5,"moves":["open_doors","a_later_release_has_this"],"edition":4}`

const was_replayed = "The rules have changed, and your game has been replayed by the new ones."

const not_read =
  "Your saved game couldn't be read. This new one will replace it when you make a move."

// Each notice, with a save that brings it and the till that the page then shows.
table Sample | words: Str   | save: Str            | till: Str {
  replayed   | was_replayed | from_edition_2       | "£105"
  unreadable | not_read     | from_a_later_release | "£80"
}

fn notices(tab: BrowserTab) -> List<Text> { tab.texts(css(".save-notice")) }

// Wherever the page looks for a game: in the save, or in the place that earlier releases used.
fn open_in(area: TabStorageArea, text: Str) -> BrowserTab {
  if area == :local { open_save(none, older: text) } else { open_save(text) }
}

// Saving and reloading.

// A test can't kill its browser, so this looks in the one area that outlasts that.
test "the game is kept where a browser's crash can't take it" {
  tab = open_tab("/")
  tab.click("Hire a porter")
  expect saved(tab) == json.encode(Diary(1871, moves: [:order(:hire_porter)]))
}

test "the game goes on when it can't be saved, and is all saved once it can be" {
  tab = open_tab("/")
  tab.set_storage_full(true)
  skip_night(tab)
  tab.click("On to summer")
  skip_night(tab)
  tab.click("On to autumn")
  tab.set_storage_full(false)
  tab.click("Hire a porter")
  tab.reload()
  expect figures(tab)[0] == "Autumn 1871" and tab.is_visible("1 porter")
}

test "reloading in a storm neither takes the night back nor plays it twice" {
  tab = open_tab("/")
  tab.click("Open for the night")
  tab.reload()
  tab.click("On to summer")
  expect figures(tab) == ["Summer 1871", "£101", "30 of 100"]
}

test "reloading doesn't lose the morning's receipts" {
  tab = open_tab("/")
  skip_night(tab)
  tab.reload()
  expect tab.texts(css(".receipts b")) == ["£13 back of", "£10 back of", "£8 back of"]
}

test "at any step of a game, a reload or a new tab comes to what waiting would have shown" {
  set_time_limit(300s)

  // The second is the eve of ruin, so its steps lead to the verdict.
  begun = players.play(:idler, 1871, seasons: each(0, 12))
  (stayed, left) = (resume(begun), resume(begun, browser: "another"))
  shown = css(".figures, main")

  // The reloads fall in the day, the storm, the morning, the next day and its storm.
  for is_pressed in [false, true, false, true, true] {
    if is_pressed {
      stayed.press("n")
      left.press("n")
    }

    left.reload()
    opened = open_tab("/", browser: "another")
    wait(6s)
    for tab in [left, opened] { expect tab.texts(shown) == stayed.texts(shown) }
    opened.close()
  }
}

// Other tabs.

test "a tab in the middle of a storm follows another tab's game" {
  (first, second) = (open_tab("/"), open_tab("/"))
  first.click("Open for the night")
  second.click("On to summer")
  skip_night(second)
  second.click("On to autumn")
  wait(10s)
  expect first.is_visible("Open for the night") and figures(first)[0] == "Autumn 1871"
}

test "a tab that slept on an old verdict can't wipe out the game that has been played since" {
  set_time_limit(120s)
  tab = resume(players.play(:idler, 1871))
  newer = players.play(:builder, 5, seasons: 30)
  save_in_another_tab(tab, json.encode(newer), is_heard: false)
  tab.click("Inherit it again")
  tab.reload()
  expect figures(tab)[0] == "Autumn 1878"
}

test "whatever is done in a tab that's behind, it catches up and leaves the save alone" {
  set_time_limit(180s)

  // With edition 0, both saves have the same notice.
  edition = each(todays_edition, 0)
  seen = in_edition(Diary(1871, moves: [:order(:hire_porter)]), edition)
  played = each(
    Diary(1871, moves: seen.moves + [:open_doors, :order(:reslate(:west_1))]),
    Diary(5, moves: [:order(:furnish(:heron))]),
  )
  newer = in_edition(played, edition)
  tab = resume(seen)
  save_in_another_tab(tab, json.encode(newer), is_heard: false)
  control = each(
    "Open for the night",
    "Undo",
    "Hire a porter",
    "Bucket over the east side of Otter",
    "New game",
  )
  tab.click(control)
  if control == "New game" { tab.click("Start again") }

  expect saved(tab) == json.encode(newer)
  expect tab.is_visible("Open for the night") and till(tab) == "£{newer.replay().inn.cash}"

  // Now that it has caught up, it takes orders again.
  tab.click("Hire a porter")
  expect saved(tab) == json.encode(Diary(newer.seed, moves: newer.moves + [:order(:hire_porter)]))
}

// A save that can't be read.

test "a damaged save starts a new game, and says so" {
  tab = open_tab("/")
  skip_night(tab)
  load(tab, `{"seed":1,"moves":[{"order":{"place_bucket":99}}]}`)
  expect figures(tab) == ["Spring 1871", "£80", "40 of 100"]
  expect notices(tab) == [not_read]
  skip_night(tab)
  tab.reload()
  expect till(tab) == "£101"
}

test "wherever a save is, the page either shows its game or warns before it's replaced" {
  set_time_limit(120s)
  whole = idle_game(1)
  text = each(whole[..], whole[..20], from_a_later_release)
  tab = open_in(each(TabStorageArea.local, TabStorageArea.unsent), text)
  warning = role(:alert)
  expect (till(tab), tab.count(warning)) == if text == whole { ("£101", 0) } else { ("£80", 1) }
  tab.click("Hire a porter")
  expect tab.is_visible("1 porter") and tab.count(warning) == 0
}

// A save from another edition.

test "an old save says that a move lapsed, and opening it doesn't alter it" {
  area = each(TabStorageArea.local, TabStorageArea.unsent)
  tab = open_in(area, porter_and_wing)
  for _ in 0..2 {
    expect till(tab) == "£80" and tab.is_visible("1 porter")
    expect notices(tab) == ["{was_replayed} 1 move lapsed."]
    expect tab.stored(area, "diary") == porter_and_wing
    tab.reload()
  }
}

test "Undo passes over a lapsed order, and takes back the last one that was done" {
  tab = open_save(porter_and_wing)
  tab.click("Undo")
  for _ in 0..2 {
    expect tab.is_visible("0 porters") and tab.is_disabled("Undo") and notices(tab).is_empty()
    tab.reload()
  }
}

test "the verdict says that the nights after the ruin lapsed" {
  tab = open_save(idle_game(15))
  expect tab.has_text(css(".verdict"), "After 13 seasons you owe £134")
  expect notices(tab) == ["{was_replayed} 2 moves lapsed."]
  tab.click("Inherit it again")
  expect notices(tab).is_empty()
}

test "an old save that loses no moves has the notice too, in the morning and then by day" {
  tab = open_save(left_in_the_morning)
  expect tab.is_visible("3 wet guests") and notices(tab) == [was_replayed]
  tab.click("On to summer")
  tab.reload()
  expect tab.is_visible("Open for the night") and notices(tab) == [was_replayed]
}

test "a save from edition 2 is replayed with its damp guest refunded by the pint" {
  tab = open_save(from_edition_2)
  expect notices(tab) == [was_replayed] and till(tab) == "£105"
}

test "an old save with no moves never has a notice, and nor has a new game" {
  tab = if each(true, false) { open_save(idle_game(0)) } else { open_tab("/") }
  expect notices(tab).is_empty()
  skip_night(tab)
  tab.reload()
  expect tab.is_visible("3 wet guests") and notices(tab).is_empty()
}

test "an earlier or later edition's notice outlasts all but a move, and any move ends it for good" {
  set_time_limit(300s)
  edition = each("", `"edition":9999,`)
  tab = open_save(porter_and_wing.replace(`"moves"`, edition + `"moves"`))
  tab.press_in("Swan", "enter")
  tab.press("?")
  tab.press("escape")
  expect notices(tab) == ["{was_replayed} 1 move lapsed."]
  tab.reload()
  expect notices(tab) == ["{was_replayed} 1 move lapsed."]

  control = each("Hire a porter", "Undo", "Open for the night", "New game")
  tab.click(control)
  if control == "New game" { tab.click("Start again") }
  expect notices(tab).is_empty()
  tab.reload()
  expect notices(tab).is_empty()
  expect saved(tab) is some(save) and not save.contains("west_wing")
}

test "a key that has nothing to do doesn't end the notice" {
  tab = open_save(idle_game(15))
  for key in ["u", "n"] { tab.press(key) }
  tab.reload()
  expect notices(tab) == ["{was_replayed} 2 moves lapsed."]
}

// A game that an earlier release left in its own place.

test "a game that an earlier release saved goes on, and doesn't come back once it's given up" {
  tab = open_save(none, older: `{"seed":1871,"moves":["open_doors",{"order":"hire_porter"}]}`)
  tab.click("Hire a porter")
  tab.reload()
  expect figures(tab) == ["Summer 1871", "£101", "30 of 100"] and tab.is_visible("2 porters")
  tab.click("New game")
  tab.click("Start again")
  tab.reload()
  expect figures(tab) == ["Spring 1871", "£80", "40 of 100"]
}

test "with no save at all, the older game is opened" {
  tab = open_save(none, older: idle_game(13))
  expect tab.is_visible("The bank takes the keys") and notices(tab) == [was_replayed]
}

test "an older game doesn't hide that the save can't be read" {
  tab = open_save(from_a_later_release, older: each(idle_game(13), left_in_the_morning))
  expect figures(tab)[..2] == ["Spring 1871", "£80"] and tab.is_visible("Open for the night")
  expect notices(tab) == [not_read]
}

test "whatever the save is, an older game changes nothing that's shown or saved" {
  set_time_limit(300s)
  save = each(
    from_a_later_release[..],
    from_a_later_release[..20],
    "",
    `{"seed":1871}`,
    `{"seed":5,"edition":3}`,
  )
  older = each(
    idle_game(13)[..],
    left_in_the_morning[..],
    `{"seed":7,"moves":[{"order":"hire_porter"}],"edition":3}`,
    "damaged",
  )
  (alone, both) = (open_save(save), open_save(save, older: older, browser: "another"))
  for key in ["u", "n", "n"] {
    alone.press(key)
    both.press(key)
    expect both.screen() == alone.screen()
    expect saved(both) == saved(alone)
  }
}

test "an older game that's undone to its start doesn't come back" {
  tab = open_save(none, older: `{"seed":1871,"moves":[{"order":"hire_porter"}]}`)
  tab.click("Undo")
  tab.reload()
  expect tab.is_visible("0 porters") and notices(tab).is_empty()
}

// A notice is seen before its save is replaced.

fn expect_in_view(tab: BrowserTab, notice: Sample, width: Int, height: Int) {
  target = css("p", showing: notice.words)
  box = tab.bounding_box(target)
  expect box.x >= 0.0 and box.x + box.width <= F64(width)
  expect box.y >= 0.0 and box.y + box.height <= F64(height)

  // If anything is over a point, this either fails or has to scroll.
  for x in [8.0, box.width / 2.0, box.width - 8.0] {
    for y in [2.0, box.height / 2.0, box.height - 2.0] { tab.point_at(target, x, y) }
  }

  expect tab.bounding_box(target) == box
}

test "on a short phone screen, a notice about the save is in view when the page opens" {
  set_time_limit(120s)
  notice = each(Sample.replayed, Sample.unreadable)
  (width, height) = each((390, 664), (360, 640), (320, 568), (844, 390))
  tab = on_phone(width, height, save: notice.save)
  expect_in_view(tab, notice, width, height)
  expect till(tab) == notice.till
}

test "on any screen, a notice about the save is in view however far the page was scrolled" {
  set_time_limit(300s)
  (width, height) = each((320, 568), (568, 320), (895, 400), (932, 430), (1366, 768))
  tab = on_phone(width, height)
  for (notice, save) in [
    (Sample.replayed, Sample.replayed.save),
    (Sample.unreadable, Sample.unreadable.save),
    (Sample.replayed, left_in_the_morning),
    // This ends in ruin, and has the longest notice.
    (Sample.replayed, idle_game(25)),
  ] {
    // Another tab saves it, and then a reload goes back to the same place on the page.
    tab.scroll_by(css(".desk"), 0.0, 2000.0)
    save_in_another_tab(tab, save)
    expect_in_view(tab, notice, width, height)
    tab.reload()
    expect_in_view(tab, notice, width, height)
  }
}

test "a notice makes room for what's picked, but one that comes afterward is in view" {
  set_time_limit(120s)
  (first, next) = each((Sample.replayed, Sample.unreadable), (Sample.unreadable, Sample.replayed))
  tab = on_phone(568, 320, save: first.save)
  tab.tap("Swan")
  expect not tab.bounding_box(css(".save-notice")).overlaps(tab.bounding_box(css(".closer-look")))
  save_in_another_tab(tab, next.save)
  expect_in_view(tab, next, 568, 320)
}

test "a tab that missed a save shows its notice at the next move, and leaves it alone" {
  set_time_limit(180s)
  notice = each(Sample.replayed, Sample.unreadable)
  tab = open_tab("/")
  if each(false, true) { tab.click("Hire a porter") }
  save_in_another_tab(tab, notice.save, is_heard: false)
  tab.click(each("Hire a porter", "Open for the night"))
  expect saved(tab) == notice.save and tab.screen().contains(notice.words)
}

test "a new game doesn't replace a save whose notice came behind the question about it" {
  set_time_limit(120s)
  notice = each(Sample.replayed, Sample.unreadable)
  tab = open_tab("/")
  tab.click("New game")
  save_in_another_tab(tab, notice.save)
  tab.click("Start again")
  expect saved(tab) == notice.save and tab.screen().contains(notice.words)
  wait(1s)
  tab.click("New game")
  tab.click("Start again")
  expect saved(tab) != notice.save and not tab.screen().contains(notice.words)
}
