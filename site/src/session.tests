import test_tabs { css, open_tab, wait }
import ./visit { figures, skip_night, till }

with test_tabs

test "a night plays out by the hour, and the morning shows what it cost" {
  tab = open_tab("/")
  expect tab.texts(css(".takings, .outlook")) == [
    "8 guests will pay £92. Upkeep and wages come to £40.",
    "Guests may get wet in Swan, Otter and Coot, for up to £31 in refunds.",
  ]
  tab.click("Open for the night")
  wait(1.5s)
  expect tab.texts(css(".watch b")).last() == "Midnight" and till(tab) == "£80"
  wait(5s)
  expect tab.is_visible("3 wet guests")
  expect tab.texts(css(".sums dd")) == ["£92", "−£31", "£0", "−£40", "£21"]
  expect tab.texts(css(".receipts b")) == ["£13 back of", "£10 back of", "£8 back of"]
  expect tab.texts(css(".wet .notice")) == ["£13 refund", "£10 refund", "£8 refund"]
  expect tab.count(css(".umbrella")) == 3
  expect figures(tab) == ["Spring 1871", "£101", "30 of 100"]
  tab.click("On to summer")
  expect figures(tab) == ["Summer 1871", "£101", "30 of 100"]
}

test "the water account on the page balances in every hour" {
  tab = open_tab("/")
  tab.click("Open for the night")
  var entered = 0
  for rain in weather.on_turn(1871, 0).hourly {
    // There are three holes of size 2, and one of size 1.
    entered += 7 * Int(rain)
    expect tab.texts(css(".gauge strong")) == ["{entered} pints have got in"]
    fates = tab.texts(css(".gauge li")).filter_map(text => text.cut(' ').0.to_int())
    expect fates.size == 4 and fates.sum() == entered
    wait(hour_on_screen)
  }
}

test "a night that was skipped doesn't come back" {
  tab = open_tab("/")
  skip_night(tab)
  tab.click("On to summer")
  wait(10s)
  expect tab.is_visible("Open for the night") and till(tab) == "£101"
}

test "reloading in a storm neither takes the night back nor plays it twice" {
  tab = open_tab("/")
  tab.click("Open for the night")
  tab.reload()
  expect figures(tab) == ["Summer 1871", "£101", "30 of 100"]
}

test "a tab in the middle of a storm follows another tab's game" {
  (first, second) = (open_tab("/"), open_tab("/"))
  first.click("Open for the night")
  skip_night(second)
  wait(10s)
  expect first.is_visible("Open for the night") and figures(first)[0] == "Autumn 1871"
}

test "the game goes on when it can't be saved" {
  tab = open_tab("/")
  tab.set_storage_full(true)
  skip_night(tab)
  tab.click("On to summer")
  skip_night(tab)
  expect tab.is_visible("On to autumn")
}

test "a damaged save starts a new game" {
  tab = open_tab("/")
  skip_night(tab)
  tab.store(:local, "diary", `{"seed":1,"moves":[{"order":{"place_bucket":99}}]}`)
  tab.reload()
  expect figures(tab) == ["Spring 1871", "£80", "40 of 100"]
}
