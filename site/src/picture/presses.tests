import test_tabs { BrowserTab, css, wait }
import ../visit { figures, on_phone, picked, tap_at }

with test_tabs

// Scrolls until the target's middle is this far down the window, or as near as the page allows.
fn bring_to(tab: BrowserTab, target: Str, y: F64) -> (F64, F64) {
  box = tab.bounding_box(target)
  tab.scroll_by(css("html"), 0.0, box.y + box.height / 2.0 - y)
  moved = tab.bounding_box(target)
  (moved.x + moved.width / 2.0, moved.y + moved.height / 2.0)
}

test "on a phone held sideways, tapping a room twice only picks it" {
  set_time_limit(120s)
  (width, height) = each((667, 375), (844, 390))
  tab = on_phone(width, height)
  wanted = F64(height - each(25, 120))
  (x, y) = bring_to(tab, "Swan", wanted)
  expect (y - wanted).abs() < 1.0
  tap_at(tab, x, y)
  wait(500ms)
  tap_at(tab, x, y)
  expect picked(tab) == ["Swan"] and figures(tab)[..2] == ["Spring 1871", "£80"]
  wait(2s)
  tab.tap("Open for the night")
  expect tab.is_visible("Skip to morning")
}
