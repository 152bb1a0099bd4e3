import test_tabs { css, open_tab, wait }
import ./visit { figures, skip_night, till }

with test_tabs

test "a night plays out by the hour, and the morning shows what it cost" {
  tab = open_tab("/")
  expect tab.texts(css(".takings, .outlook")) == [
    "8 guests will pay £92. Upkeep and wages come to £40.",
    "Guests may get wet in Swan, Otter and Coot, for up to £31 in refunds.",
  ]
  tab.click("Open for the night")
  wait(1.5s)
  expect tab.texts(css(".watch b")).last() == "Midnight" and till(tab) == "£80"
  wait(5s)
  expect tab.is_visible("3 wet guests")
  expect tab.texts(css(".sums dd")) == ["£92", "−£31", "£0", "−£40", "£21"]
  expect tab.texts(css(".receipts b")) == ["£13 back of", "£10 back of", "£8 back of"]
  expect tab.texts(css(".wet .notice")) == ["£13 refund", "£10 refund", "£8 refund"]
  expect tab.count(css(".umbrella")) == 3
  expect figures(tab) == ["Spring 1871", "£101", "30 of 100"]
  tab.click("On to summer")
  expect figures(tab) == ["Summer 1871", "£101", "30 of 100"]
}

test "the water account on the page balances in every hour" {
  tab = open_tab("/")
  tab.click("Open for the night")
  var entered = 0
  for rain in weather.on_turn(1871, 0).hourly {
    // There are three holes of size 2, and one of size 1.
    entered += 7 * Int(rain)
    expect tab.texts(css(".gauge strong")) == ["{entered} pints have got in"]
    fates = tab.texts(css(".gauge li")).filter_map(text => text.cut(' ').0.to_int())
    expect fates.size == 4 and fates.sum() == entered
    wait(hour_on_screen)
  }
}

test "the water account on the page carries on into the second night" {
  tab = open_tab("/")
  skip_night(tab)
  expect tab.texts(css(".gauge li")) == ["0 caught", "126 soaked up", "0 dried", "0 drained away"]
  tab.click("On to summer")
  skip_night(tab)

  // The rooms lose all 49 of their pints. Summer takes 6 from each of the ten wet timbers.
  entered = 126 + 7 * weather.on_turn(1871, 1).hourly.sum(it => Int(it))
  expect tab.texts(css(".gauge strong")) == ["{entered} pints have got in"]
  fates = tab.texts(css(".gauge li")).filter_map(text => text.cut(' ').0.to_int())
  expect fates[2] == 109 and fates.sum() == entered
}

test "a night that was skipped doesn't come back" {
  tab = open_tab("/")
  skip_night(tab)
  tab.click("On to summer")
  wait(10s)
  expect tab.is_visible("Open for the night") and till(tab) == "£101"
}

test "a night with two patches and two buckets reads back as it was worked out by hand" {
  orders: List<Order> = [
    :patch(:west_1), :patch(:west_5), :place_bucket(5), :place_bucket(11), :hire_porter,
  ]
  tab = visit.resume(Diary(1871, moves: orders.map(order => Move.order(order))))
  expect weather.on_turn(1871, 0).hourly.sorted() == [1, 2, 2, 2, 2, 3, 3, 3]
  skip_night(tab)

  // Each broken slate lets in 36 pints. The gutter gets all but the 8 that its rafter holds. Past
  // three timbers, 13 are left for Otter's bucket, and the crack sends 3 to Swan's.
  expect tab.texts(css(".gauge li")) == ["16 caught", "82 soaked up", "0 dried", "28 drained away"]

  // Another 13 fall on the Royal Suite, which holds 12, so Trout is only damp.
  expect tab.texts(css(".wet .notice")) == ["£24 refund", "£2 refund"]
  expect tab.texts(css(".receipts b")) == ["£24 back of", "£2 back of"]
  expect tab.texts(css(".receipts .number"))[..3] == ["£24", "£8", "£13"]
}

test "nothing can be ordered or picked in the night" {
  tab = open_tab("/")
  tab.click("Open for the night")
  tab.press_in("Bucket over the east side of Otter", "enter")
  tab.press_in("West slates 1", "enter")
  expect tab.count(css(`.pickable[aria-pressed="true"]`)) == 0
  tab.click("Skip to morning")
  expect till(tab) == "£101"
}

test "guests who find every room shut are turned away, and nobody pays" {
  tab = visit.resume(Diary(1871, moves: Room.all.map(room => Move.order(:shut(room)))))
  expect tab.has_text(css(".takings"), "You have no room for 8 more.")
  skip_night(tab)
  expect tab.is_visible("Nobody stayed.") and till(tab) == "£40"
}

test "a double click on the morning's button doesn't play the next night as well" {
  tab = open_tab("/")
  skip_night(tab)
  tab.double_click("On to summer")
  expect tab.is_visible("Open for the night")
  expect figures(tab) == ["Summer 1871", "£101", "30 of 100"]
}
