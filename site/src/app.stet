// The page: the cutaway, and beside it the desk where the innkeeper gives orders.
import icons { Icon }
import widgets/dialog
import widgets/tooltips
import ./panels/books { Books }
import ./panels/closer_look { CloserLook }
import ./panels/gauge { Gauge }
import ./panels/morning { Morning }
import ./panels/night_watch { NightWatch }
import ./panels/staff { Staff }
import ./panels/tonight { Tonight }
import ./panels/verdict { Verdict }
import ./panels/words { pounds }
import ./picture/cutaway { Cutaway }
import ./rules/weather { season_count }
import ./session

var shows_books = false

view Page() {
  <div class="game">
    <Masthead/>
    <main>
      <div class="stage">
        <Cutaway scene={session.scene}/>
        <Gauge water={session.scene.inn.water}/>
      </div>
      <Desk/>
    </main>
    if @shows_books {
      <Books books={session.books} on.close={@shows_books = false}/>
    }
    <dialog.ConfirmDialog/>
    <tooltips.Tooltips/>
  </div>
}

view Masthead() {
  turn = min(session.scene.inn.turn, season_count - 1)

  // The till isn't counted until the morning, so that it doesn't give the night away.
  counted = if session.phase is :storm(_) { session.scene.inn } else { session.game.inn }

  <header>
    <h1>"The Inn of Buckets"</h1>
    <dl class="figures">
      <div><dt>"Season {turn + 1} of {season_count}"</dt><dd>{weather.date_of(turn)}</dd></div>
      <div>
        <dt>"In the till"</dt><dd class.danger={counted.cash < 0}>{pounds(counted.cash)}</dd>
      </div>
      <div><dt>"Reputation"</dt><dd>"{counted.reputation}" <small>" of 100"</small></dd></div>
    </dl>
    <nav class="row" aria-label="The game">
      <button class="ghost" on.click={@shows_books = true}>
        <Icon name={icons.book_open}/>"The books"
      </button>
      <button class="ghost" on.click={ask_to_start_again()}>
        <Icon name={icons.rotate_ccw}/>"New game"
      </button>
    </nav>
  </header>
}

action ask_to_start_again() {
  skip if running

  is_sure = await dialog.confirm(
    "Give up this inn?",
    detail: "You'll inherit it afresh, with different weather.",
    accept: "Start again",
    decline: "Keep playing",
    is_destructive: true,
  )
  if is_sure { session.start_again() }
}

view Desk() {
  inn = session.game.inn

  <aside class="desk" aria-label="The desk">
    <div class="papers" key={session.scene.time}>
      match session.phase {
        :planning => if inn.ending() is some(ending) {
          <Verdict game={session.game} ending={ending}/>
        } else {
          if session.picked is some(thing) { <CloserLook key={thing} thing={thing} inn={inn}/> }
          <Tonight inn={inn} forecast={session.forecast}/>
          <Staff inn={inn}/>
        }
        :storm(hour) => if session.game.last_night is some(night) {
          <NightWatch night={night} hour={hour}/>
        }
        :morning => if session.game.last_night is some(night) { <Morning night={night}/> }
      }
    </div>
    <footer>
      <button disabled={not session.can_undo} on.click={session.undo()}>
        <Icon name={icons.undo_2}/>"Undo"
      </button>
      <button class="primary" on.click={session.move_on()}>{next_step()}</button>
    </footer>
  </aside>
}

fn next_step() -> Text {
  match session.phase {
    :planning if session.is_over => "Inherit it again"
    :planning => "Open for the night"
    :storm(_) => "Skip to morning"
    :morning if session.is_over => "Close the books"
    :morning => "On to {session.game.inn.season().name}"
  }
}
