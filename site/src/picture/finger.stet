// What a finger really came down on. A browser moves a tap to whichever control it thinks was
// meant, which for slates is mostly a timber, so the click can't be trusted to say.
import browser
import ../rules/frame { Part, Timber }
import ../rules/roof { Slate }
import ../rules/rooms { Room }
import ../session { Thing }
import ./pickable { id_of }

var target: Thing? = none

pub fn note(press: browser.PointerEvent) {
  @target = if press.pointer_type == "touch" {
    thing_at(press.client_x, press.client_y)
  } else {
    none
  }
}

// This is none if the latest press wasn't a finger's, or wasn't on anything that can be picked.
pub fn take_target() -> Thing? { @target.take() }

// What's drawn at a place in the window, if that can be picked.
fn thing_at(x: F64, y: F64) -> Thing? {
  id = (try document.element_from_point(x, y)?.closest(".pickable")).id
  things = Slate.all.map(it => Thing.slates(it))
    + Timber.all.map(it => Thing.timber(it))
    + Room.all.map(it => Thing.room(it))
    + List.filled_by(frame.spot_count, it => Thing.spot(it))
    + Part.all.map(it => Thing.plot(it))
  things.first_where(thing => id_of(thing) == id)
}
