import test_tabs { BrowserTab, css, wait }
import ../saves { idle_game }
import ../visit { figures, load, on_phone, picked, saved, tap_at }

with test_tabs

// Scrolls until the target's middle is this far down the window, or as near as the page allows.
fn bring_to(tab: BrowserTab, target: Str, y: F64) -> (F64, F64) {
  box = tab.bounding_box(target)
  tab.scroll_by(css("html"), 0.0, box.y + box.height / 2.0 - y)
  moved = tab.bounding_box(target)
  (moved.x + moved.width / 2.0, moved.y + moved.height / 2.0)
}

test "on a phone held sideways, tapping a room twice only picks it" {
  set_time_limit(120s)
  (width, height) = each((667, 375), (844, 390))
  tab = on_phone(width, height)
  wanted = F64(height - each(25, 120))
  (x, y) = bring_to(tab, "Swan", wanted)
  expect (y - wanted).abs() < 1.0
  tap_at(tab, x, y)
  wait(500ms)
  tap_at(tab, x, y)
  expect picked(tab) == ["Swan"] and figures(tab)[..2] == ["Spring 1871", "£80"]
  wait(2s)
  tab.tap("Open for the night")
  expect tab.is_visible("Skip to morning")
}

fn outcome(tab: BrowserTab) -> (Text?, Text) { (saved(tab), tab.screen()) }

test "whatever is picked, and wherever it is on the screen, a second tap there does nothing" {
  set_time_limit(300s)
  (width, height) = each((667, 375), (320, 568))
  tab = on_phone(width, height)
  for id in ["#room-otter", "#slates-west_5", "#timber-prop", "#plot-east_wing", "#spot-10"] {
    for share in [0.4, 0.65, 0.9] {
      // The notice about this save goes with the first bucket, which moves the page too.
      load(tab, idle_game(1))
      (x, y) = bring_to(tab, css(id), share * F64(height))
      untouched = outcome(tab)
      tap_at(tab, x, y)
      once = outcome(tab)
      expect once != untouched

      // A finger never comes down twice on quite the same place.
      wait(900ms)
      tap_at(tab, x + 4.0, y + 12.0)
      expect outcome(tab) == once
    }
  }
}

test "what's picked can be acted on at once elsewhere, or in the same place after a second" {
  set_time_limit(120s)
  tab = on_phone(667, 375)
  (x, y) = bring_to(tab, "Swan", 255.0)
  tap_at(tab, x, y)
  wait(600ms)
  tab.tap("Shut the room")
  expect tab.is_visible("Reopen the room") and figures(tab)[1] == "£80"
  wait(600ms)
  tap_at(tab, x, y - 15.0)
  expect figures(tab)[1] == "£45"
}

test "buckets can be set side by side in a hurry, since the page doesn't move" {
  tab = on_phone(320, 568)
  for spot in ["#spot-10", "#spot-11"] {
    tab.tap(css(spot))
    wait(600ms)
  }

  expect figures(tab)[1] == "£74"
}
