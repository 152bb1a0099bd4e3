// Where all the water that has ever got in is now.
import ../rules/water { Water }

table Fate | label: Str {
  caught   | "caught"
  soaked   | "soaked up"
  dried    | "dried"
  drained  | "drained away"
}

fn Fate.pints(self, water: Water) -> Int {
  match self {
    :caught => water.caught()
    :soaked => water.soaked()
    :dried => water.dried
    :drained => water.drained
  }
}

pub view Gauge(water: Water) {
  <section class="gauge" aria-label="The water account">
    <strong>"{water.entered.with_commas()} pints have got in"</strong>
    <div class="bar" aria-hidden="true">
      for fate in Fate.all {
        <span class="is-{fate.name}" style.flex-grow={fate.pints(water)}></span>
      }
    </div>
    <ul>
      for fate in Fate.all {
        <li class="is-{fate.name}">"{fate.pints(water).with_commas()} {fate.label}"</li>
      }
    </ul>
  </section>
}
