// The panel beside the cutaway, which changes with the time of day.
import icons { Icon }
import ../rules/inn { Inn }
import ../session
import ./closer_look { CloserLook }
import ./guide { Welcome }
import ./job_lists { JobLists }
import ./morning { Morning }
import ./night_watch { NightWatch }
import ./staff { Staff }
import ./tonight { Tonight }
import ./verdict { Verdict }

pub view Desk() {
  <aside class="desk" aria-label="The desk" tabindex="-1">
    <div class="papers" key={session.scene.time}><Papers/></div>
    if next_step() is some(label) {
      <footer>
        <button disabled={not session.can_undo} on.click={session.undo()}>
          <Icon name={icons.undo_2}/>"Undo"
        </button>
        <Onward label={label}/>
      </footer>
    }
  </aside>
}

// Each step has a button of its own, so that Stet drops the second half of a double click or tap.
// It takes over the focus from the last one.
view Onward(label: Text) {
  var has_focus = false

  <button
    key={label}
    class="primary"
    autofocus={@has_focus}
    on.focus={@has_focus = true}
    on.blur={@has_focus = false}
    on.click={session.move_on()}
  >
    {label}
  </button>
}

view Papers() {
  game = session.game

  match (session.phase, game.last_season, game.inn.ending()) {
    (:storm(hour), some(last), _) => <NightWatch night={last.night} hour={hour}/>
    (:morning, some(last), _) => <Morning night={last.night} shift={last.shift}/>
    (_, _, some(ending)) => <Verdict game={game} ending={ending}/>
    else => <Plans inn={game.inn}/>
  }
}

view Plans(inn: Inn) {
  if session.picked is some(thing) {
    <CloserLook key={thing} thing={thing} inn={inn}/>
  } else if inn.turn == 0 {
    <Welcome/>
  }
  <Tonight inn={inn} forecast={session.forecast}/>
  <JobLists inn={inn}/>
  <Staff inn={inn}/>
}

fn next_step() -> Text? {
  match session.phase {
    :planning if session.is_over => none
    :planning => "Open for the night"
    :storm(_) => "Skip to morning"
    :morning if session.is_over => "Close the books"
    :morning => "On to {session.game.inn.season().name}"
  }
}
