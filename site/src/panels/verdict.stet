// How the game ended.
import ../rules/game { Game }
import ../rules/inn { Ending, Inn, overdraft }
import ../rules/valuation
import ../session
import ./sums { Sums }
import ./words { pounds }

pub view Verdict(game: Game, ending: Ending) {
  <section class="verdict">
    match ending {
      :ruined => {
        <h2>"The bank takes the keys"</h2>
        <p>
          "After {game.inn.turn} seasons you owe {pounds(-game.inn.cash)}, and the bank would only lend {pounds(overdraft)}. "
          "It means to keep ducks upstairs."
        </p>
        <p>"Buckets save the rent, but only slates and timber stop the rot."</p>
      }
      :survived => <Appraisal inn={game.inn}/>
    }
  </section>
  <section>
    <p class="totals">
      "You took {pounds(game.books.sum(it => it.accounts.rent))} in rent, "
      "gave {pounds(game.books.sum(it => it.accounts.refunds))} of it back, "
      "and spent {pounds(game.books.sum(it => it.spent))} on the inn."
    </p>
    <button class="primary" on.click={session.start_again()}>"Inherit it again"</button>
  </section>
}

view Appraisal(inn: Inn) {
  worth = valuation.of(inn)
  rank = valuation.rank_for(worth.total())
  waiting: List<(Text, Int)> = if inn.lists.waiting.is_empty() {
    []
  } else {
    [("Work that's paid for", worth.waiting_jobs)]
  }

  <small>"Ten years on, the county guide calls it"</small>
  <h2>{rank.title}</h2>
  <Sums
    lines={
      [
        ("In the till", worth.cash),
        ("{inn.rooms().size} bedrooms", worth.rooms),
        ("Its good name", worth.good_name),
      ]
        + waiting
        + [("Holes and rot", -worth.repairs), ("The inn is worth", worth.total())]
    }
  />
  if rank.next() is some(next) {
    <small>"At {pounds(next.least_worth)} it would have been “{next.title}”."</small>
  }
}
