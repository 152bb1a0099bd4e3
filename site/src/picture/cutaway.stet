// The whole picture, layer by layer.
import ../rules/frame { Part }
import ../rules/orders
import ../rules/rooms
import ../rules/scene { Scene }
import ./bedroom { Bedroom }
import ./house
import ./landscape { Landscape }
import ./loft { BucketSpot, Porter }
import ./marks { Marks }
import ./pickable { Pickable }
import ./roofing { Beam, Slates }
import ./trickle { Runoff, Trickle }

pub view Cutaway(scene: Scene) {
  inn = scene.inn

  <svg
    class="cutaway by-{scene.time.name}"
    viewBox="-50 0 1220 760"
    role="group"
    aria-label="A cutaway of the inn"
  >
    <Landscape
      season={inn.season()}
      weather={inn.weather()}
      is_raining={scene.time != :dawn}
      has_rainbow={scene.has_rainbow}
    />
    <house.Walls parts={inn.parts}/>
    for booked in inn.lists.waiting {
      if booked.job is :wing(part) { <house.Scaffolding part={part}/> }
    }
    <RoofLayer scene={scene}/>
    <WaterLayer scene={scene}/>
    <LoftLayer scene={scene}/>
    <RoomLayer scene={scene}/>
    <house.Floors parts={inn.parts}/>
    <Marks scene={scene}/>
  </svg>
}

view RoofLayer(scene: Scene) {
  inn = scene.inn

  for slate in inn.slates() {
    <Pickable
      thing={:slates(slate)}
      label={slate.label}
      note={marks.describe(scene, :slates(slate))}
    >
      <Slates
        slate={slate}
        condition={inn.roof.condition(slate)}
        is_patched={inn.roof.is_patched(slate)}
        is_failing={scene.failing.has(slate)}
      />
    </Pickable>
  }
  for timber in inn.timbers() {
    <Pickable
      thing={:timber(timber)}
      label={timber.label}
      note={marks.describe(scene, :timber(timber))}
    >
      <Beam
        timber={timber}
        known_rot={inn.known_rot(timber)}
        is_damp={inn.water.in_timber(timber) > 0}
      />
    </Pickable>
  }
}

view WaterLayer(scene: Scene) {
  is_running = scene.time != :dawn

  for diversion in scene.diversions {
    <Runoff hole={diversion.patched} entry={diversion.entry} is_running={is_running}/>
  }
  for stream in scene.streams key stream.leak.hole {
    <Trickle stream={stream} is_running={is_running}/>
  }
}

view LoftLayer(scene: Scene) {
  price = if scene.time == :day { some(orders.price_of_bucket(scene.inn)) } else { none }

  for spot in scene.bucket_spots() {
    <Pickable thing={:spot(spot)} label="Bucket {rooms.place_of(spot)}">
      <BucketSpot spot={spot} pints={scene.inn.bucket_at(spot)} price={price}/>
    </Pickable>
  }
  for i, spot in scene.porters key i { <Porter spot={spot} is_working={scene.time == :night}/> }
}

view RoomLayer(scene: Scene) {
  for shown in scene.rooms {
    <Pickable thing={:room(shown.room)} label={shown.room.label}>
      <Bedroom shown={shown} is_night={scene.time == :night}/>
    </Pickable>
  }
  for part in Part.all.filter(part => not scene.inn.parts.has(part) and scene.time == :day) {
    <Pickable thing={:plot(part)} label={part.label} note={marks.describe(scene, :wing(part))}>
      <house.Plot part={part}/>
    </Pickable>
  }
}
