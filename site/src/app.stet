import ./picture/cutaway { Cutaway }
import ./rules/inn
import ./rules/night
import ./rules/scene

view Page() {
  inherited = inn.inherit(1871)

  <main><Cutaway scene={scene.by_day(inherited, night.forecast(inherited))}/></main>
}
