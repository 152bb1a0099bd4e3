// The whole picture, layer by layer.
import ../rules/inn { Inn }
import ./house
import ./landscape { Landscape }
import ./roofing { Beam, Slates }

pub view Cutaway(inn: Inn) {
  <svg class="cutaway" viewBox="-50 0 1220 760" role="group" aria-label="A cutaway of the inn">
    <Landscape season={inn.season()} weather={inn.weather()} is_raining={true}/>
    <house.Walls parts={inn.parts}/>
    <house.Floors parts={inn.parts}/>
    for slate in inn.slates() {
      <Slates
        slate={slate}
        condition={inn.roof.condition(slate)}
        is_patched={inn.roof.is_patched(slate)}
      />
    }
    for timber in inn.timbers() {
      <Beam
        timber={timber}
        known_rot={inn.known_rot(timber)}
        is_damp={inn.water.in_timber(timber) > 0}
      />
    }
  </svg>
}
