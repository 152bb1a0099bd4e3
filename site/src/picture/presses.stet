// Sees each press before its control does, so that it only acts on what was aimed at.
import browser
import ../session
import ./finger
import ./second_press

pub fn watch() {
  document.on_pointerdown(press => begin(press), capture: true)
  document.on_click(click => finish(click), capture: true)
}

fn begin(press: browser.PointerEvent) {
  finger.note(press)
  second_press.note(press)
}

fn finish(click: browser.PointerEvent) {
  // A key can click too, and then there was no press.
  if click.detail == 0 { return }
  if second_press.take_miss() { return click.stop_propagation() }

  if finger.take_target() is some(thing) {
    second_press.watch_after(click)
    click.stop_propagation()
    session.pick(thing)
  } else if click.target?.as<Element>()?.closest(".pickable") is not none {
    // This click goes on to its Pickable, which makes the pick.
    second_press.watch_after(click)
  }
}
