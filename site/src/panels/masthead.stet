// The title, the main figures, and the buttons that aren't orders.
import icons { Icon }
import widgets/dialog
import ../rules/weather { season_count }
import ../session
import ./words { pounds }

pub view Masthead(on.books, on.guide) {
  turn = min(session.scene.inn.turn, season_count - 1)
  counted = session.counted

  <header>
    <h1>"The Inn of Buckets"</h1>
    <dl class="figures">
      <div><dt>"Season {turn + 1} of {season_count}"</dt><dd>{weather.date_of(turn)}</dd></div>
      <div>
        <dt>"In the till"</dt><dd class.danger={counted.cash < 0}>{pounds(counted.cash)}</dd>
      </div>
      <div><dt>"Reputation"</dt><dd>"{counted.reputation}" <small>" of 100"</small></dd></div>
    </dl>
    <nav class="row" aria-label="The game">
      <button class="ghost" on.click={on.books()}>
        <Icon name={icons.book_open}/>"The books"
      </button>
      <button class="ghost" on.click={on.guide()}>
        <Icon name={icons.umbrella}/>"How to play"
      </button>
      <button class="ghost" on.click={ask_to_start_again()}>
        <Icon name={icons.rotate_ccw}/>"New game"
      </button>
    </nav>
  </header>
}

action ask_to_start_again() {
  skip if running

  if await session.save.confirm(() => await is_giving_up()) { session.start_again() }
}

fn is_giving_up() -> Bool {
  await dialog.confirm(
    "Give up this inn?",
    detail: "You'll inherit it afresh, with different weather.",
    accept: "Start again",
    decline: "Keep playing",
    is_destructive: true,
  )
}
