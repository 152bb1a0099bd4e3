// Sees each press before its control does, so that it only acts on what was aimed at.
import browser
import ../session { Thing }
import ./cutaway

var under_finger: Thing? = none

pub fn watch() {
  document.on_pointerdown(press => begin(press), capture: true)
  document.on_click(click => finish(click), capture: true)
}

// A browser moves a tap to whichever control it thinks was meant, which for slates is mostly a
// timber. Only this event has the place where the finger really came down.
fn begin(press: browser.PointerEvent) {
  is_finger = press.pointer_type == "touch"
  @under_finger = if is_finger { cutaway.thing_at(press.client_x, press.client_y) } else { none }
}

fn finish(click: browser.PointerEvent) {
  // A key can click too, and then there was no press.
  if click.detail == 0 { return }
  if @under_finger.take() is some(thing) {
    click.stop_propagation()
    session.pick(thing)
  }
}
