// One leak's water, from the slates to the loft floor or the gutter.
import ../rules/frame { Spot, Timber }
import ../rules/roof { Slate }
import ../rules/storm { Stream }
import ./layout

// How far above its rafter the water runs while it's still outside.
const slate_height = 28

fn height_at(timber: Timber, x: Int) -> Int {
  (top, foot) = (timber.top, timber.foot)
  top.y + (Int(foot.y) - top.y) * (x - top.x) / (Int(foot.x) - top.x)
}

fn course(stream: Stream) -> Text {
  timbers = stream.route.timbers
  last = stream.route.last()
  (x, y) = timbers[0].middle()
  var path = "M{x} {y - slate_height}V{y}"
  for timber in timbers[1..] { path.add("L{timber.top.x} {timber.top.y}") }
  end = match stream.route.outlet {
    :drip(spot) => frame.middle_of(spot)
    :gutter => Int(last.foot.x)
  }

  "{path}L{end} {height_at(last, end)}"
}

fn drip(stream: Stream, spot: Spot) -> Text {
  x = frame.middle_of(spot)
  "M{x} {height_at(stream.route.last(), x)}V{layout.loft_floor(spot)}"
}

pub view Trickle(stream: Stream, is_running: Bool) {
  <g class="trickle" class.running={is_running} stroke-width={2 + stream.leak.size}>
    <path class="course" d={course(stream)}/>
    <path class="glint" d={course(stream)}/>
    if stream.outflow > 0 and stream.route.outlet is :drip(spot) {
      <path class="drip" d={drip(stream, spot)}/>
    }
  </g>
}

// The water that a patch turns away, on its way down the outside of the roof.
pub view Runoff(hole: Slate, entry: Slate?, is_running: Bool) {
  path = runoff(hole, entry)

  <g class="trickle" class.running={is_running} stroke-width="4">
    <path class="runoff" d={path}/>
    <path class="glint" d={path}/>
  </g>
}

fn runoff(hole: Slate, entry: Slate?) -> Text {
  (x, y) = hole.rafter.middle()
  (end_x, end_y) = if entry is some(slate) { slate.rafter.middle() } else { eaves_below(hole) }
  "M{x} {y - slate_height}L{end_x} {end_y - slate_height}V{end_y}"
}

fn eaves_below(slate: Slate) -> (Int, Int) {
  if slate.below() is some(lower) { return eaves_below(lower) }
  foot = slate.rafter.foot
  (foot.x + 14 * layout.downhill(slate), Int(foot.y) + 9)
}
