// Makes a drawing in the cutaway into a button that picks it.
import ../session { Thing }
import ./viewport

pub view Pickable(thing: Thing, label: Str, children: view(), note: Text? = none) {
  live is_active = session.takes_orders

  <g
    id={id_of(thing)}
    class="pickable"
    role="button"
    tabindex={if @is_active { 0 } else { -1 }}
    aria-label={label}
    aria-description={note}
    aria-disabled={not @is_active}
    aria-pressed={session.picked == thing}
    data-tip={label}
    on.focus={viewport.follow_focus(id_of(thing))}
    on.click={session.pick(thing)}
    on.keydown.enter.prevent={session.pick(thing)}
    on.keydown.space.prevent={session.pick(thing)}
  >
    children()
  </g>
}

pub fn id_of(thing: Thing) -> HtmlName {
  match thing {
    :slates(slate) => "slates-{slate.name}"
    :timber(timber) => "timber-{timber.name}"
    :room(room) => "room-{room.name}"
    :spot(spot) => "spot-{spot}"
    :plot(part) => "plot-{part.name}"
  }
}
