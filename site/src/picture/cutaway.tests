import test_tabs { BoundingBox, BrowserTab, css, open_tab, role }

with test_tabs

fn zoomed_in(times: Int, width: Int = 1280, height: Int = 800) -> BrowserTab {
  tab = open_tab("/")
  tab.resize(width, height)
  for _ in 0..times { tab.click("Zoom in") }
  tab
}

fn picture(tab: BrowserTab) -> BoundingBox { tab.bounding_box(css(".cutaway")) }

// Whether one span lies within the other, to the nearest pixel.
fn is_within(start: F64, length: F64, outer_start: F64, outer_length: F64) -> Bool {
  start > outer_start - 1.0 and start + length < outer_start + outer_length + 1.0
}

// At the largest zoom a wing's plot is taller than the frame, and can only fill it.
fn is_in_view(tab: BrowserTab, target: Str) -> Bool {
  (box, frame) = (tab.bounding_box(target), tab.bounding_box(css(".zoomable-frame")))
  is_within(box.x, box.width, frame.x, frame.width)
    and (is_within(box.y, box.height, frame.y, frame.height)
      or is_within(frame.y, frame.height, box.y, box.height))
}

fn tab_back_to(tab: BrowserTab, target: Str) {
  for _ in 0..tab.count(css(".pickable, button")) {
    tab.press("shift+tab")
    if tab.is_focused(target) { return }
  }

  panic("the keyboard should reach it")
}

test "when zoomed in, the keyboard brings Toad and then West slates 1 into view" {
  set_time_limit(120s)
  tab = zoomed_in(2)
  width = picture(tab).width.round()
  for target in [role(:button, "Toad"), role(:button, "West slates 1")] {
    tab_back_to(tab, target)
    expect is_in_view(tab, target) and picture(tab).width.round() == width
  }
}
