import ./picture/cutaway { Cutaway }
import ./rules/inn

view Page() {
  <main><Cutaway inn={inn.inherit(1871)}/></main>
}
