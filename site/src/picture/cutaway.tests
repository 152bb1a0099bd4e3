import test_tabs { BoundingBox, BrowserTab, css, open_tab, role }

with test_tabs

fn zoomed_in(times: Int, width: Int = 1280, height: Int = 800) -> BrowserTab {
  tab = open_tab("/")
  tab.resize(width, height)
  for _ in 0..times { tab.click("Zoom in") }
  tab
}

fn picture(tab: BrowserTab) -> BoundingBox { tab.bounding_box(css(".cutaway")) }

// Whether one span lies within the other, to the nearest pixel.
fn is_within(start: F64, length: F64, outer_start: F64, outer_length: F64) -> Bool {
  start > outer_start - 1.0 and start + length < outer_start + outer_length + 1.0
}

// At the largest zoom a wing's plot is taller than the frame, and can only fill it.
fn is_in_view(tab: BrowserTab, target: Str) -> Bool {
  (box, frame) = (tab.bounding_box(target), tab.bounding_box(css(".zoomable-frame")))
  is_within(box.x, box.width, frame.x, frame.width)
    and (is_within(box.y, box.height, frame.y, frame.height)
      or is_within(frame.y, frame.height, box.y, box.height))
}

fn is_frame_filled(tab: BrowserTab) -> Bool {
  (box, frame) = (picture(tab), tab.bounding_box(css(".zoomable-frame")))
  is_within(frame.x, frame.width, box.x, box.width)
    and is_within(frame.y, frame.height, box.y, box.height)
}

fn tab_back_to(tab: BrowserTab, target: Str) {
  for _ in 0..tab.count(css(".pickable, button")) {
    tab.press("shift+tab")
    if tab.is_focused(target) { return }
  }

  panic("the keyboard should reach it")
}

test "when zoomed in, the keyboard brings Toad and then West slates 1 into view" {
  set_time_limit(120s)
  tab = zoomed_in(2)
  width = picture(tab).width.round()
  for target in [role(:button, "Toad"), role(:button, "West slates 1")] {
    tab_back_to(tab, target)
    expect is_in_view(tab, target) and picture(tab).width.round() == width
  }
}

test "all that the keyboard reaches comes into the frame and the window, at the same zoom" {
  set_time_limit(300s)

  // The second window is too short to show the whole frame without scrolling.
  (times, width, height) = each((2, 1280, 800), (1, 800, 400))
  tab = zoomed_in(times, width: width, height: height)
  (zoomed_width, focused) = (picture(tab).width.round(), css(".pickable:focus"))
  for _ in 0..tab.count(css(".pickable")) {
    tab.press("shift+tab")
    expect is_in_view(tab, focused) and picture(tab).width.round() == zoomed_width
    expect is_frame_filled(tab)
    box = tab.bounding_box(focused)
    expect 0.0 < box.y + box.height / 2.0 < F64(height)
  }
}

test "picking a room at the frame's edge by mouse or finger doesn't move the view" {
  set_time_limit(120s)
  tab = zoomed_in(1)

  // The keyboard was used last, and the frame cuts off part of Newt.
  tab.press("tab")
  expect not is_in_view(tab, role(:button, "Newt"))
  before = picture(tab)
  if each(true, false) {
    tab.point_at(css(".cutaway"), 350.0, 540.0)
    tab.pointer_down()
    tab.pointer_up()
  } else {
    tab.finger_down(css(".cutaway"), 350.0, 540.0)
    tab.finger_up()
  }

  expect tab.texts(css(".closer-look h2")) == ["Newt"] and picture(tab) == before
}
