// The timbers and the slates, drawn from the same coordinates that the water follows.
import ../rules/frame { Timber }
import ../rules/roof { Condition, Slate }
import ../rules/rot { Rot }
import ./layout

pub view Beam(timber: Timber, known_rot: Rot?, is_damp: Bool) {
  line = "M{timber.top.x} {timber.top.y}L{timber.foot.x} {timber.foot.y}"
  seen = known_rot else 0

  <g
    class="beam"
    class.rafter={Slate.all.any(slate => slate.rafter == timber)}
    class.damp={is_damp}
    class.sagging={seen >= rot.sagging}
  >
    <path class="reach" d={line}/>
    <path class="halo" d={line}/>
    <path class="edge" d={line}/>
    <path class="wood" d={line}/>
    // The stain spreads from the middle, over as much of the timber as has rotted.
    if seen > 0 {
      <path
        class="rot"
        d={line}
        pathLength="100"
        stroke-dasharray="{seen} 200"
        stroke-dashoffset={seen / 2 - 50}
      />
    }
    if seen >= rot.sagging { <Fungus timber={timber}/> }
    <circle class="peg" cx={timber.top.x} cy={timber.top.y} r="2.5"/>
    <circle class="peg" cx={timber.foot.x} cy={timber.foot.y} r="2.5"/>
  </g>
}

view Fungus(timber: Timber) {
  (x, y) = timber.middle()

  <path
    class="fungus"
    transform="translate({x} {y})"
    d="M-15 3a8 7 0 0 1 16 0ZM0 10a7 6 0 0 1 14 0ZM0-3a6 5 0 0 1 12 0Z"
  />
}

// Slates are drawn flat, from 0 to 70, and this shears them onto their rafter.
fn onto_rafter(slate: Slate) -> Text {
  (top, foot) = (slate.rafter.top, slate.rafter.foot)
  "matrix({layout.downhill(slate)} {F64(foot.y - top.y) / 70.0} 0 1 {top.x} {top.y})"
}

table tiles(condition: Condition) -> Str {
  :tight or :worn => "M0-22l24-4v17H0ZM24-22l23-4v17H24ZM47-22l23-4v17H47Z"
  :cracked        => "M0-22l24-4v17H0ZM24-22l10-2l-4 7l3 8H24ZM41-25l6-1v17H40l-3-8ZM47-22l23-4v17H47Z"
  :broken         => "M0-22l24-4l-4 9l5 8H0ZM49-24l21-2v17H45l5-7Z"
  :gone           => "M0-22l10-2l-3 8l4 7H0ZM63-25l7-1v17H60Z"
}

pub view Slates(slate: Slate, condition: Condition, is_patched: Bool, is_failing: Bool) {
  <g class="slates is-{condition.name}" transform={onto_rafter(slate)}>
    <rect class="outline" y="-46" width="70" height="39"/>
    <path class="tiles" d={tiles(condition)}/>
    if is_failing { <path class="chalk" d="M25-34l20 22M45-40l-20 34"/> }
    if is_patched {
      <path class="patch" d="M12-28h46v16H12Z"/>
      <path class="nails" d="M18-20h36"/>
    }
  </g>
}
