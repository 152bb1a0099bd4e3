// A bedroom, drawn from its own top left corner.
import ../rules/scene { RoomScene }
import ./layout { room_height, room_width }

pub view Bedroom(shown: RoomScene, is_night: Bool) {
  room = shown.room

  <g
    class="bedroom paper-{Int(room) % 5}"
    class.suite={room == :suite}
    class.furnished={shown.is_furnished}
    class.wet={shown.pints > 0}
    class.at-risk={shown.is_at_risk}
    transform={layout.corner_of(room)}
  >
    <rect class="wall" width={room_width} height={room_height}/>
    <Furniture is_fine={shown.is_furnished} has_canopy={room == :suite}/>
    if shown.occupancy is :taken(guest) {
      <Guest guest={guest} is_wet={shown.pints > 0} is_night={is_night}/>
    } else {
      <rect class="unlit" width={room_width} height={room_height}/>
    }
    if shown.pints > 0 { <Flood pints={shown.pints} is_dripping={is_night}/> }
    <rect class="lintel" width={room_width} height="19"/>
    <text class="name" x="9" y="14">{room.label}</text>
    <text class="rent" x="131" y="14">"£{shown.rent}"</text>
    if notice(shown) is some(words) {
      <g class="notice" class.refund={shown.refund > 0 or shown.occupancy == :unsafe}>
        <rect x="25" y="73" width="90" height="20" rx="10"/>
        <text x="70" y="88">{words}</text>
      </g>
    }
    <rect class="outline" x="5" y="2" width={room_width - 10} height={room_height - 4}/>
  </g>
}

fn notice(shown: RoomScene) -> Text? {
  match shown.occupancy {
    :unsafe => "Unsafe"
    :shut => "Shut"
    :taken(_) if shown.refund > 0 => "£{shown.refund} refund"
    :taken(_) | :vacant => if shown.is_at_risk { "At risk" } else { none }
  }
}

view Furniture(is_fine: Bool, has_canopy: Bool) {
  <rect class="wainscot" y="72" width={room_width} height="24"/>
  <path class="window" d="M100 30h26v32h-26ZM113 30v32M100 45h26"/>
  if is_fine {
    <path class="cloth" d="M95 26h16q-2 16-10 22v18h-6ZM131 26h-16q2 16 10 22v18h6Z"/>
    <rect class="painting" x="56" y="35" width="22" height="16"/>
    <path class="wood" d="M98 76h30V96H98ZM98 86h30"/>
  } else {
    <path class="crack" d="M74 20l-5 11l6 6l-4 10M69 31l-8 3"/>
    <path class="wood" d="M103 82h20v3h-3V96h-2V85h-10V96h-2V85h-3Z"/>
  }
  if has_canopy {
    <path class="wood" d="M11 22h4V96h-4ZM84 22h4V96h-4Z"/>
    <path class="cloth" d="M9 19h81v8q-10 8-20 0q-10 8-20 0q-10 8-20 0q-4 22-15 30H9Z"/>
  }
  <path class="wood" d="M11 58h5V82H83V68h5V96h-5V88H16v8h-5Z"/>
  <rect class="linen" x="16" y="66" width="24" height="16" rx="5"/>
  <path class="cloth" d="M36 83V71H78q5 0 5 5v7Z"/>
}

view Guest(guest: Int, is_wet: Bool, is_night: Bool) {
  is_asleep = is_night and not is_wet

  <g class="guest looks-{guest % 4}">
    <path class="nightshirt" d="M21 76V66q9-8 18 0V76Z"/>
    <g class="head" class.asleep={is_asleep}>
      <circle class="face" cx="30" cy="55" r="8"/>
      <path class="nightshirt" d="M38 52q-2-12-14-9q-7 3-7 12l5-2Z"/>
      <path class="features" d={if is_asleep { "M27 56h2M33 56h2" } else { "M29 55v1M34 55v1" }}/>
      if is_wet { <path class="features" d="M29 60q2-2 5 0"/> }
    </g>
    <path class="cloth" d="M34 83V68q10-6 22-2q14-6 22 5V83Z"/>
    if is_wet {
      <path
        class="umbrella"
        d="M12 40a26 19 0 0 1 52 0q-7-5-13 0q-7-5-13 0q-7-5-13 0q-7-5-13 0ZM40 38V66"
      />
    }
    if is_asleep { <path class="snore" d="M40 44h6l-6 7h6"/> }
  </g>
}

view Flood(pints: Int, is_dripping: Bool) {
  depth = 3 + pints

  <path class="stain" d="M20 19q6 16 22 12q10 16 26 6q20 10 28-6q16 2 22-12Z"/>
  if is_dripping { <path class="drops" d="M44 8V26M70 19V70M94 27V92"/> }
  <rect class="puddle" y={room_height - depth} width={room_width} height={depth}/>
}
