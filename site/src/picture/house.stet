// The walls, floors and taproom, which are only scenery.
import ../rules/frame { Part }
import ./layout

// This turns a drawing of the west side into one of the east.
pub const mirrored = "translate(1120 0) scale(-1 1)"

pub view Walls(parts: List<Part>) {
  <g aria-hidden="true">
    <defs>
      <pattern id="boards" width="28" height="10" patternUnits="userSpaceOnUse">
        <rect width="28" height="10" fill="#33282a"/>
        <path d="M1 0v10" stroke="#2a2022" stroke-width="2"/>
      </pattern>
      <pattern id="stone" width="40" height="28" patternUnits="userSpaceOnUse">
        <rect width="40" height="28" fill="#8d7b68"/>
        <path d="M0 1h40M0 15h40M10 1v14M30 15v14" stroke="#796857" stroke-width="2"/>
      </pattern>
    </defs>
    <Chimney/>
    <path d="M140 400V334L560 58L980 334V400Z" fill="url(#boards)"/>
    <rect x="140" y="400" width="840" height="324" fill="url(#stone)"/>
    <Taproom/>
    <path class="iron" d="M140 338H980"/>
    <path class="drain" d="M-50 742H1170"/>
    <Flank has_wing={parts.has(:west_wing)}/>
    <g transform={mirrored}><Flank has_wing={parts.has(:east_wing)}/></g>
  </g>
}

// The floors and partitions, which are drawn over the rooms' edges.
pub view Floors(parts: List<Part>) {
  <g class="floors" aria-hidden="true">
    <path d="M140 334V716H980V334M140 404H980M140 508H980M140 612H980"/>
    <path class="partitions" d="M280 404V612M420 404V612M560 404V612M700 404V612M840 404V612"/>
    wing = "M0 440V716H140M0 508H140M0 612H140"
    if parts.has(:west_wing) { <path d={wing}/> }
    if parts.has(:east_wing) { <path d={wing} transform={mirrored}/> }
  </g>
}

// The outline of a wing that hasn't been built.
pub view Plot(part: Part) {
  <path
    class="plot"
    d="M22 708V480L116 434V708Z"
    transform={if part == :west_wing { none } else { some(mirrored) }}
  />
  <text class="plan" x={layout.middle_of_plot(part)} y="650">"+ 2 rooms"</text>
}

pub view Scaffolding(part: Part) {
  <g
    class="scaffolding"
    aria-hidden="true"
    transform={if part == :west_wing { none } else { some(mirrored) }}
  >
    <path
      class="poles"
      d="M18 712V452M69 610V430M118 712V408M18 610L69 530L118 610M18 530L69 460L118 530"
    />
    <path class="poles" d="M18 706L118 668M18 668L118 706"/>
    <path class="oak" d="M6 606h124v8H6ZM6 526h124v8H6ZM6 456h124v8H6Z"/>
  </g>
}

view Flank(has_wing: Bool) {
  if has_wing {
    <path d="M0 504V440L140 372V504Z" fill="url(#boards)"/>
    <rect y="712" width="140" height="12" fill="url(#stone)"/>
    <path class="iron" d="M0 444H140"/>
    <path class="pipe" d="M-24 446a10 10 0 0 0 20 0M-14 456V738"/>
  }
  <path class="pipe" d="M116 342a10 10 0 0 0 20 0M126 352l4 14V738"/>
}

view Chimney() {
  <g class="smoke">
    <circle cx="868" cy="118" r="9"/>
    <circle cx="868" cy="118" r="11"/>
    <circle cx="868" cy="118" r="8"/>
  </g>
  <path d="M858 148v-20h20v20Z" fill="#a85f43"/>
  <path d="M846 250V156h-5v-10h54v10h-5V280Z" fill="url(#stone)"/>
}

view Taproom() {
  <g transform="translate(140 616)">
    <path class="oak" d="M26 96V42a26 26 0 0 1 52 0V96ZM43 18V96M61 18V96"/>
    <circle cx="70" cy="62" r="3" fill="#e3b552"/>
    for x in [116, 152] { <Barrel x={x} y={78}/> }
    <Barrel x={134} y={47}/>
    <path class="oak" d="M196 96V64h-6v-7h112v7h-6V96ZM200 36h92v4h-92Z"/>
    <path class="bottles" d="M210 32v-10M224 32v-14M238 32v-10M266 32v-13M280 32v-10"/>
    <rect class="signboard" x="326" y="12" width="188" height="32" rx="4"/>
    <text class="sign" x="420" y="34">"The Inn of Buckets"</text>
    for x in [380, 560] {
      <g transform="translate({x} 0)">
        <path class="oak" d="M0 68h80v6H44V96h-8V74H0ZM-24 82h18v14h-18ZM86 82h18v14H86Z"/>
        <path d="M20 58h8v9h-8ZM50 58h8v9h-8Z" fill="#e3b552"/>
      </g>
    }
    <path d="M688 96V0h80V96Z" fill="#6e5d4e"/>
    <path class="oak" d="M682 30h92v7h-92Z"/>
    <path d="M702 96V68a26 22 0 0 1 52 0V96Z" fill="#221815"/>
    <g class="fire">
      <path d="M712 96q-4-14 6-22q1 8 5 8q-2-14 8-22q0 12 9 18q8 8 4 18Z" fill="#ee7f2d"/>
      <path d="M721 96q-2-9 8-17q9 9 6 17Z" fill="#ffd467"/>
    </g>
    <path class="cat" d="M786 96q-4-14 6-20l-1-14l6 4h5l6-4l-1 14q6 8 3 17q10 0 8-12q8 14-6 15Z"/>
  </g>
}

view Barrel(x: Int, y: Int) {
  <circle class="oak" cx={x} cy={y} r="17"/>
  <circle class="oak" cx={x} cy={y} r="12"/>
  <circle cx={x} cy={y + 5} r="2" fill="#e3b552"/>
}
