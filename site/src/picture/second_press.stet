// A pick can scroll the page or end a notice, and so put something else under the pointer. This
// tells when a press that follows it would land on that.
import browser
import page { Rect }

// Presses that are within this many pixels are in the same place, to a fingertip.
const same_place = 32.0

// Where something was picked in the window, and where the cutaway was then.
data Pick { x: F64, y: F64, picture: Rect? }

// A pick in the last second.
var recent: Pick? = none

// The pick that the latest press repeats. It's kept apart, since the second may run out before the
// press ends in a click.
var repeated: Pick? = none

// Call this before the pick is made, while the page is still where it was.
pub fn watch_after(click: browser.PointerEvent) {
  remember(Pick { x: click.client_x, y: click.client_y, picture: page.rect(".cutaway") })
}

action remember(pick: Pick) {
  restart if running

  @recent = pick
  await sleep(1s)
  @recent = none
}

pub fn note(press: browser.PointerEvent) {
  @repeated = none
  pick = @recent else return
  if (press.client_x - pick.x).hypot(press.client_y - pick.y) <= same_place { @repeated = pick }
}

// Whether the latest press repeated a pick that had moved the page. It's only true once for each.
pub fn take_miss() -> Bool {
  @repeated.take() is some(pick) and page.rect(".cutaway") != pick.picture
}
