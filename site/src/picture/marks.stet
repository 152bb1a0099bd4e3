// What's written over the cutaway: the wear on slates, and each booked thing's place on its list.
import ../rules/jobs { Job, Trade }
import ../rules/roof { Slate }
import ../rules/scene { Scene }
import ./layout

pub view Marks(scene: Scene) {
  <g class="marks" aria-hidden="true">
    for slate in scene.measured {
      (x, y) = out_from(slate, 23)

      <text class="wear" x={x} y={y + 6}>"{scene.inn.roof.wear_of(slate)}%"</text>
    }
    for trade in Trade.all {
      for ahead, booked in scene.inn.lists.of(trade) {
        (x, y) = point_for(scene, booked.job)

        <g class="mark of-{trade.name}" transform="translate({x} {y})">
          <rect x="-14" y="-14" width="28" height="28"/>
          <text y="7">{ahead + 1}</text>
        </g>
      }
    }
  </g>
}

// The same in words, for a screen reader.
pub fn describe(scene: Scene, job: Job) -> Text? {
  var notes = List<Text>()
  if job is :slates(slate) and scene.measured.has(slate) {
    notes.push("{scene.inn.roof.wear_of(slate)}% worn.")
  }

  if scene.inn.lists.ahead_of(job) is some(ahead) {
    notes.push("Number {ahead + 1} on the {job.trade().name}'s list.")
  }

  if notes.is_empty() { none } else { notes.join(" ") }
}

fn point_for(scene: Scene, job: Job) -> (Int, Int) {
  match job {
    :slates(slate) => out_from(slate, if scene.measured.has(slate) { 58 } else { 26 })
    // Three tenths of the way down is clear of the other marks, and of where timbers cross.
    :timber(timber) =>
      ((7 * timber.top.x + 3 * timber.foot.x) / 10, (7 * timber.top.y + 3 * timber.foot.y) / 10)
    :wing(part) => (layout.middle_of_plot(part), 570)
  }
}

// A point in the sky, square to the roof from the middle of these slates.
fn out_from(slate: Slate, distance: Int) -> (Int, Int) {
  (x, y) = slate.rafter.middle()
  (x + layout.downhill(slate) * distance / 2, y - 17 - distance * 5 / 6)
}
