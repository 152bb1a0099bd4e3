// The whole picture, layer by layer.
import ../rules/scene { Scene }
import ./bedroom { Bedroom }
import ./house
import ./landscape { Landscape }
import ./roofing { Beam, Slates }

pub view Cutaway(scene: Scene) {
  inn = scene.inn

  <svg
    class="cutaway by-{scene.time.name}"
    viewBox="-50 0 1220 760"
    role="group"
    aria-label="A cutaway of the inn"
  >
    <Landscape season={inn.season()} weather={inn.weather()} is_raining={scene.time != :dawn}/>
    <house.Walls parts={inn.parts}/>
    for shown in scene.rooms { <Bedroom shown={shown} is_night={scene.time == :night}/> }
    <house.Floors parts={inn.parts}/>
    for slate in inn.slates() {
      <Slates
        slate={slate}
        condition={inn.roof.condition(slate)}
        is_patched={inn.roof.is_patched(slate)}
      />
    }
    for timber in inn.timbers() {
      <Beam
        timber={timber}
        known_rot={inn.known_rot(timber)}
        is_damp={inn.water.in_timber(timber) > 0}
      />
    }
  </svg>
}
