import test_tabs { BrowserTab, TabStorageArea, css, open_tab, wait }
import ../rules/players
import ../visit { figures, open_save, resume, saved, skip_night, till }

with test_tabs

test "at any time of day, a double click goes just as far as a single one" {
  set_time_limit(180s)

  // The second is the eve of ruin, so its steps lead to the verdict.
  diary = players.play(:idler, 1871, seasons: each(0, 12))
  (once, twice) = (resume(diary), resume(diary, browser: "another"))
  onward = css(".desk .primary")
  for _ in 0..3 {
    once.click(onward)
    twice.double_click(onward)
    expect (twice.texts(onward), figures(twice)) == (once.texts(onward), figures(once))
  }
}

test "the button keeps the focus, so each press of Enter goes one step" {
  tab = open_tab("/")
  tab.focus("Open for the night")
  for next in ["Skip to morning", "On to summer", "Open for the night"] {
    tab.press("enter")
    expect tab.is_focused(next)
  }
}

test "when a night ends by itself, the focus stays where it was" {
  tab = open_tab("/")
  tab.press_in("Open for the night", "enter")
  focused = each(css(".desk .primary"), "The books")
  tab.focus(focused)
  wait(10s)
  expect tab.is_visible("On to summer") and tab.is_focused(focused)
}

test "a double tap goes one step too" {
  tab = open_tab("/")
  for _ in 0..2 {
    tab.finger_down(css(".desk .primary"), 20.0, 10.0)
    tab.finger_up()
  }

  expect tab.is_visible("Skip to morning")
}

const replayed = "The rules have changed, and your game has been replayed by the new ones."

// As a release with no editions saved it. There isn't enough in the till for the wing.
const porter_and_wing =
  `{"seed":1871,"moves":[{"order":"hire_porter"},{"order":{"build":"west_wing"}}]}`

const fifteen_nights = `{"seed":1871,"moves":[` + List.filled(15, `"open_doors"`).join(",") + `]}`

fn notices(tab: BrowserTab) -> List<Text> { tab.texts(css(".replayed")) }

test "an old save says that a move lapsed, and opening it doesn't alter it" {
  area = each(TabStorageArea.local, TabStorageArea.unsent)
  tab = if area == :local {
    open_save(none, older: porter_and_wing)
  } else {
    open_save(porter_and_wing)
  }

  for _ in 0..2 {
    expect till(tab) == "£80" and tab.is_visible("1 porter")
    expect notices(tab) == ["{replayed} 1 move lapsed."]
    expect tab.stored(area, "diary") == porter_and_wing
    tab.reload()
  }
}

test "Undo passes over a lapsed order, and takes back the last one that was done" {
  tab = open_save(porter_and_wing)
  tab.click("Undo")
  for _ in 0..2 {
    expect tab.is_visible("0 porters") and tab.is_disabled("Undo") and notices(tab).is_empty()
    tab.reload()
  }
}

test "the verdict says that the nights after the ruin lapsed" {
  tab = open_save(fifteen_nights)
  expect tab.has_text(css(".verdict"), "After 13 seasons you owe £134")
  expect notices(tab) == ["{replayed} 2 moves lapsed."]
  tab.click("Inherit it again")
  expect notices(tab).is_empty()
}

test "an old save that loses no moves has the notice too, in the morning and then by day" {
  tab = open_save(`{"seed":1871,"moves":["open_doors"],"has_news":true}`)
  expect tab.is_visible("3 wet guests") and notices(tab) == [replayed]
  tab.click("On to summer")
  tab.reload()
  expect tab.is_visible("Open for the night") and notices(tab) == [replayed]
}

test "a save from edition 2 is replayed with its damp guest refunded by the pint" {
  // It had £104 in the till, when Swan's three pints cost £7.
  tab = open_save(`{"seed":1871,"moves":[{"order":{"place_bucket":10}},"open_doors"],"edition":2}`)
  expect notices(tab) == [replayed] and till(tab) == "£105"
}

test "an old save with no moves never has a notice, and nor has a new game" {
  tab = if each(true, false) { open_save(`{"seed":1871,"moves":[]}`) } else { open_tab("/") }
  expect notices(tab).is_empty()
  skip_night(tab)
  tab.reload()
  expect tab.is_visible("3 wet guests") and notices(tab).is_empty()
}

test "an earlier or later edition's notice outlasts all but a move, and any move ends it for good" {
  set_time_limit(300s)
  edition = each("", `"edition":9999,`)
  tab = open_save(porter_and_wing.replace(`"moves"`, edition + `"moves"`))
  tab.press_in("Swan", "enter")
  tab.press("?")
  tab.press("escape")
  expect notices(tab) == ["{replayed} 1 move lapsed."]
  tab.reload()
  expect notices(tab) == ["{replayed} 1 move lapsed."]

  control = each("Hire a porter", "Undo", "Open for the night", "New game")
  tab.click(control)
  if control == "New game" { tab.click("Start again") }
  expect notices(tab).is_empty()
  tab.reload()
  expect notices(tab).is_empty()
  expect saved(tab) is some(save) and not save.contains("west_wing")
}

test "a key that has nothing to do doesn't end the notice" {
  tab = open_save(fifteen_nights)
  for key in ["u", "n"] { tab.press(key) }
  tab.reload()
  expect notices(tab) == ["{replayed} 2 moves lapsed."]
}
