// Sees each press before its control does, so that it only acts on what was aimed at.
import browser
import page { Rect }
import ../session { Thing }
import ./cutaway

// Presses that are within this many pixels are in the same place, to a fingertip.
const same_place = 32.0

// Where something was picked in the window, and where the cutaway was then.
data Pick { x: F64, y: F64, picture: Rect? }

var recent_pick: Pick? = none

// These two are about the latest press.
var under_finger: Thing? = none
var repeated: Pick? = none

pub fn watch() {
  document.on_pointerdown(press => begin(press), capture: true)
  document.on_click(click => finish(click), capture: true)
}

fn begin(press: browser.PointerEvent) {
  // A browser moves a tap to whichever control it thinks was meant, which for slates is mostly a
  // timber. Only this event has the place where the finger really came down.
  is_finger = press.pointer_type == "touch"
  @under_finger = if is_finger { cutaway.thing_at(press.client_x, press.client_y) } else { none }

  @repeated = none
  pick = @recent_pick else return
  if (press.client_x - pick.x).hypot(press.client_y - pick.y) <= same_place { @repeated = pick }
}

fn finish(click: browser.PointerEvent) {
  // A key can click too, and then there was no press.
  if click.detail == 0 { return }

  // A pick can scroll the page or end a notice, and so put something else under the finger.
  if @repeated.take() is some(pick) and page.rect(".cutaway") != pick.picture {
    return click.stop_propagation()
  }

  if @under_finger is not none or click.target?.as<Element>()?.closest(".pickable") is not none {
    remember(Pick { x: click.client_x, y: click.client_y, picture: page.rect(".cutaway") })
  }

  if @under_finger.take() is some(thing) {
    click.stop_propagation()
    session.pick(thing)
  }
}

action remember(pick: Pick) {
  restart if running

  @recent_pick = pick
  await sleep(1s)
  @recent_pick = none
}
