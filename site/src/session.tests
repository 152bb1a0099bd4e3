import json
import test_tabs { css, open_blank_tab, open_tab, role, wait }
import ./rules/players
import ./visit { figures, load, open_save, save_in_another_tab, saved, skip_night, till }

with test_tabs

test "a night plays out by the hour, and the morning shows what it cost" {
  tab = open_tab("/")
  expect tab.texts(css(".takings, .outlook")) == [
    "8 guests will pay £92. Upkeep and wages come to £40.",
    "Guests may get wet in Swan, Otter and Coot, for up to £31 in refunds.",
  ]
  tab.click("Open for the night")
  wait(1.5s)
  expect tab.texts(css(".watch b")).last() == "Midnight" and till(tab) == "£80"
  wait(5s)
  expect tab.is_visible("3 wet guests")
  expect tab.texts(css(".sums dd")) == ["£92", "−£31", "£0", "−£40", "£21"]
  expect tab.texts(css(".receipts b")) == ["£13 back of", "£10 back of", "£8 back of"]
  expect tab.texts(css(".wet .notice")) == ["£13 refund", "£10 refund", "£8 refund"]
  expect tab.count(css(".umbrella")) == 3
  expect figures(tab) == ["Spring 1871", "£101", "30 of 100"]
  tab.click("On to summer")
  expect figures(tab) == ["Summer 1871", "£101", "30 of 100"]
}

test "the water account on the page balances in every hour" {
  tab = open_tab("/")
  tab.click("Open for the night")
  var entered = 0
  for rain in weather.on_turn(1871, 0).hourly {
    // There are three holes of size 2, and one of size 1.
    entered += 7 * Int(rain)
    expect tab.texts(css(".gauge strong")) == ["{entered} pints have got in"]
    fates = tab.texts(css(".gauge li")).filter_map(text => text.cut(' ').0.to_int())
    expect fates.size == 4 and fates.sum() == entered
    wait(hour_on_screen)
  }
}

test "the water account on the page carries on into the second night" {
  tab = open_tab("/")
  skip_night(tab)
  expect tab.texts(css(".gauge li")) == ["0 caught", "126 soaked up", "0 dried", "0 drained away"]
  tab.click("On to summer")
  skip_night(tab)

  // The rooms lose all 49 of their pints. Summer takes 6 from each of the ten wet timbers.
  entered = 126 + 7 * weather.on_turn(1871, 1).hourly.sum(it => Int(it))
  expect tab.texts(css(".gauge strong")) == ["{entered} pints have got in"]
  fates = tab.texts(css(".gauge li")).filter_map(text => text.cut(' ').0.to_int())
  expect fates[2] == 109 and fates.sum() == entered
}

test "a night that was skipped doesn't come back" {
  tab = open_tab("/")
  skip_night(tab)
  tab.click("On to summer")
  wait(10s)
  expect tab.is_visible("Open for the night") and till(tab) == "£101"
}

test "reloading in a storm neither takes the night back nor plays it twice" {
  tab = open_tab("/")
  tab.click("Open for the night")
  tab.reload()
  tab.click("On to summer")
  expect figures(tab) == ["Summer 1871", "£101", "30 of 100"]
}

test "a tab in the middle of a storm follows another tab's game" {
  (first, second) = (open_tab("/"), open_tab("/"))
  first.click("Open for the night")
  second.click("On to summer")
  skip_night(second)
  second.click("On to autumn")
  wait(10s)
  expect first.is_visible("Open for the night") and figures(first)[0] == "Autumn 1871"
}

test "the game goes on when it can't be saved, and is all saved once it can be" {
  tab = open_tab("/")
  tab.set_storage_full(true)
  skip_night(tab)
  tab.click("On to summer")
  skip_night(tab)
  tab.click("On to autumn")
  tab.set_storage_full(false)
  tab.click("Hire a porter")
  tab.reload()
  expect figures(tab)[0] == "Autumn 1871" and tab.is_visible("1 porter")
}

test "a damaged save starts a new game, and says so" {
  tab = open_tab("/")
  skip_night(tab)
  load(tab, `{"seed":1,"moves":[{"order":{"place_bucket":99}}]}`)
  expect figures(tab) == ["Spring 1871", "£80", "40 of 100"]
  expect tab.has_text(css(".save-notice"), "Your saved game couldn't be read")
  skip_night(tab)
  tab.reload()
  expect till(tab) == "£101"
}

test "wherever a save is, the page either shows its game or warns before it's replaced" {
  set_time_limit(120s)
  whole = `{"seed":1871,"moves":["open_doors"]}`
  text = each(whole[..], whole[..20], `{"seed":1871,"moves":["a_later_release_has_this"]}`)
  tab = if each(true, false) { open_save(none, older: text) } else { open_save(text) }
  warning = role(:alert)
  expect (till(tab), tab.count(warning)) == if text == whole { ("£101", 0) } else { ("£80", 1) }
  tab.click("Hire a porter")
  expect tab.is_visible("1 porter") and tab.count(warning) == 0
}

test "a night with two patches and two buckets reads back as it was worked out by hand" {
  orders: List<Work> = [
    :patch(:west_1), :patch(:west_5), :place_bucket(5), :place_bucket(11), :hire_porter,
  ]
  tab = visit.resume(Diary { seed: 1871, moves: orders.map(work => Move.order(work)) })
  expect weather.on_turn(1871, 0).hourly.sorted() == [1, 2, 2, 2, 2, 3, 3, 3]
  skip_night(tab)

  // Each broken slate lets in 36 pints. The gutter gets all but the 8 that its rafter holds. Past
  // three timbers, 13 are left for Otter's bucket, and the crack sends 3 to Swan's.
  expect tab.texts(css(".gauge li")) == ["16 caught", "82 soaked up", "0 dried", "28 drained away"]

  // Another 13 fall on the Royal Suite, which holds 12, so Trout is only damp.
  expect tab.texts(css(".wet .notice")) == ["£24 refund", "£2 refund"]
  expect tab.texts(css(".receipts b")) == ["£24 back of", "£2 back of"]
  expect tab.texts(css(".receipts .number"))[..3] == ["£24", "£8", "£13"]
}

test "nothing can be ordered or picked in the night" {
  tab = open_tab("/")
  tab.click("Open for the night")
  tab.press_in("Bucket over the east side of Otter", "enter")
  tab.press_in("West slates 1", "enter")
  expect tab.count(css(`.pickable[aria-pressed="true"]`)) == 0
  tab.click("Skip to morning")
  expect till(tab) == "£101"
}

test "guests who find every room shut are turned away, and nobody pays" {
  tab = visit.resume(Diary { seed: 1871, moves: Room.all.map(room => Move.order(:shut(room))) })
  expect tab.has_text(css(".takings"), "You have no room for 8 more.")
  skip_night(tab)
  expect tab.is_visible("Nobody stayed.") and till(tab) == "£40"
}

test "a double click on the morning's button doesn't play the next night as well" {
  tab = open_tab("/")
  skip_night(tab)
  tab.double_click("On to summer")
  expect tab.is_visible("Open for the night")
  expect figures(tab) == ["Summer 1871", "£101", "30 of 100"]
}

test "a tab that slept on an old verdict can't wipe out the game that has been played since" {
  set_time_limit(120s)
  tab = visit.resume(players.play(:idler, 1871))
  newer = players.play(:builder, 5, seasons: 30)
  save_in_another_tab(tab, json.encode(newer), is_heard: false)
  tab.click("Inherit it again")
  tab.reload()
  expect figures(tab)[0] == "Autumn 1878"
}

test "whatever is done in a tab that's behind, it catches up and leaves the save alone" {
  set_time_limit(180s)
  seen = Diary { seed: 1871, moves: [:order(:hire_porter)] }
  newer = each(
    Diary { ..seen, moves: seen.moves + [:open_doors, :order(:reslate(:west_1))] },
    Diary { seed: 5, moves: [:order(:furnish(:heron))] },
  )
  tab = visit.resume(seen)
  save_in_another_tab(tab, json.encode(newer), is_heard: false)
  control = each(
    "Open for the night",
    "Undo",
    "Hire a porter",
    "Bucket over the east side of Otter",
    "New game",
  )
  tab.click(control)
  if control == "New game" { tab.click("Start again") }

  expect saved(tab) == json.encode(newer)
  expect tab.is_visible("Open for the night") and till(tab) == "£{newer.replay().inn.cash}"

  // Now that it has caught up, it takes orders again.
  tab.click("Hire a porter")
  expect saved(tab) == json.encode(Diary(newer.seed, moves: newer.moves + [:order(:hire_porter)]))
}

test "reloading doesn't lose the morning's receipts" {
  tab = open_tab("/")
  skip_night(tab)
  tab.reload()
  expect tab.texts(css(".receipts b")) == ["£13 back of", "£10 back of", "£8 back of"]
}

test "at any step of a game, a reload or a new tab comes to what waiting would have shown" {
  set_time_limit(300s)

  // The second is the eve of ruin, so its steps lead to the verdict.
  begun = players.play(:idler, 1871, seasons: each(0, 12))
  (stayed, left) = (visit.resume(begun), visit.resume(begun, browser: "another"))
  shown = css(".figures, main")

  // The reloads fall in the day, the storm, the morning, the next day and its storm.
  for is_pressed in [false, true, false, true, true] {
    if is_pressed {
      stayed.press("n")
      left.press("n")
    }

    left.reload()
    opened = open_tab("/", browser: "another")
    wait(6s)
    for tab in [left, opened] { expect tab.texts(shown) == stayed.texts(shown) }
    opened.close()
  }
}

// A test can't kill its browser, so this looks in the one area that outlasts that.
test "the game is kept where a browser's crash can't take it" {
  tab = open_tab("/")
  tab.click("Hire a porter")
  expect saved(tab) == json.encode(Diary(1871, moves: [:order(:hire_porter)]))
}

test "a game that an earlier release saved goes on, and doesn't come back once it's given up" {
  tab = open_blank_tab()
  tab.store(:local, "diary", `{"seed":1871,"moves":["open_doors",{"order":"hire_porter"}]}`)
  tab.visit("/")
  tab.click("Hire a porter")
  tab.reload()
  expect figures(tab) == ["Summer 1871", "£101", "30 of 100"] and tab.is_visible("2 porters")
  tab.click("New game")
  tab.click("Start again")
  tab.reload()
  expect figures(tab) == ["Spring 1871", "£80", "40 of 100"]
}

const unreadable = `{"seed":5,"moves":["open_doors","a_later_release_has_this"],"edition":4}`
const ended_in_ruin = `{"seed":1871,"moves":[` + List.filled(13, `"open_doors"`).join(",") + `]}`
const left_in_the_morning = `{"seed":1871,"moves":["open_doors"],"has_news":true}`

test "an older game doesn't hide that the save can't be read" {
  tab = open_save(unreadable, older: each(ended_in_ruin, left_in_the_morning))
  expect figures(tab)[..2] == ["Spring 1871", "£80"] and tab.is_visible("Open for the night")
  expect tab.texts(css(".save-notice"))
    == ["Your saved game couldn't be read. This new one will replace it when you make a move."]
}

test "with no save at all, the older game is opened" {
  tab = open_save(none, older: ended_in_ruin)
  expect tab.is_visible("The bank takes the keys") and tab.count(css(".replayed")) == 1
}

test "whatever the save is, an older game changes nothing that's shown or saved" {
  set_time_limit(300s)
  save = each(unreadable[..], unreadable[..20], "", `{"seed":1871}`, `{"seed":5,"edition":3}`)
  older = each(
    ended_in_ruin[..],
    left_in_the_morning[..],
    `{"seed":7,"moves":[{"order":"hire_porter"}],"edition":3}`,
    "damaged",
  )
  (alone, both) = (open_save(save), open_save(save, older: older, browser: "another"))
  for key in ["u", "n", "n"] {
    alone.press(key)
    both.press(key)
    expect both.screen() == alone.screen()
    expect saved(both) == saved(alone)
  }
}

test "an older game that's undone to its start doesn't come back" {
  tab = open_save(none, older: `{"seed":1871,"moves":[{"order":"hire_porter"}]}`)
  tab.click("Undo")
  tab.reload()
  expect tab.is_visible("0 porters") and tab.count(css(".save-notice")) == 0
}
