// The page: the cutaway, and beside it the desk where the innkeeper gives orders.
import icons { Icon }
import widgets/tooltips
import ./panels/closer_look { CloserLook }
import ./panels/gauge { Gauge }
import ./panels/morning { Morning }
import ./panels/night_watch { NightWatch }
import ./panels/staff { Staff }
import ./panels/tonight { Tonight }
import ./panels/words { pounds }
import ./picture/cutaway { Cutaway }
import ./rules/weather { season_count }
import ./session

view Page() {
  <div class="game">
    <Masthead/>
    <main>
      <div class="stage">
        <Cutaway scene={session.scene}/>
        <Gauge water={session.scene.inn.water}/>
      </div>
      <Desk/>
    </main>
    <tooltips.Tooltips/>
  </div>
}

view Masthead() {
  turn = min(session.scene.inn.turn, season_count - 1)

  // The till isn't counted until the morning, so that it doesn't give the night away.
  counted = if session.phase is :storm(_) { session.scene.inn } else { session.game.inn }

  <header>
    <h1>"The Inn of Buckets"</h1>
    <dl class="figures">
      <div><dt>"Season {turn + 1} of {season_count}"</dt><dd>{weather.date_of(turn)}</dd></div>
      <div>
        <dt>"In the till"</dt><dd class.danger={counted.cash < 0}>{pounds(counted.cash)}</dd>
      </div>
      <div><dt>"Reputation"</dt><dd>"{counted.reputation}" <small>" of 100"</small></dd></div>
    </dl>
  </header>
}

view Desk() {
  inn = session.game.inn

  <aside class="desk" aria-label="The desk">
    <div class="papers" key={session.scene.time}>
      match session.phase {
        :planning => {
          if session.picked is some(thing) { <CloserLook key={thing} thing={thing} inn={inn}/> }
          <Tonight inn={inn} forecast={session.forecast}/>
          <Staff inn={inn}/>
        }
        :storm(hour) => if session.game.last_night is some(night) {
          <NightWatch night={night} hour={hour}/>
        }
        :morning => if session.game.last_night is some(night) { <Morning night={night}/> }
      }
    </div>
    <footer>
      <button disabled={not session.can_undo} on.click={session.undo()}>
        <Icon name={icons.undo_2}/>"Undo"
      </button>
      <button class="primary" on.click={session.move_on()}>{next_step()}</button>
    </footer>
  </aside>
}

fn next_step() -> Text {
  match session.phase {
    :planning => "Open for the night"
    :storm(_) => "Skip to morning"
    :morning => "On to {session.game.inn.season().name}"
  }
}
