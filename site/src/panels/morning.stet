// The reckoning in the morning.
import ../rules/guests { Receipt }
import ../rules/night { Night }
import ../rules/shift { Shift }
import ./news
import ./sums { Sums }
import ./visitors
import ./words { listed, pounds }

pub view Morning(night: Night, shift: Shift) {
  receipts = night.receipts.sorted_by(receipt => -receipt.refund)
  refunded = receipts.count(receipt => receipt.refund > 0)
  accounts = night.accounts
  ruined = night.ruined_rooms()

  <section>
    <h2>
      if refunded == 0 { "No complaints" } else { {refunded.with_noun("wet guest", "wet guests")} }
    </h2>
    if receipts.first() is some(loudest) {
      <blockquote>
        "“{visitors.remark_on(loudest)}”" <cite>{visitors.name_on(loudest)}</cite>
      </blockquote>
    } else {
      <p>"Nobody stayed."</p>
    }
    <Sums
      lines={[
        ("Rent", accounts.rent), ("Refunds", -accounts.refunds), ("Wages", -accounts.wages),
        ("Upkeep", -accounts.upkeep), ("Profit", accounts.profit()),
      ]}
    />
    <p class="muted">{reputation_news(night.before.reputation, night.after.reputation)}</p>
    if not ruined.is_empty() {
      <p class="ruined alert warning">"The fine furniture in {listed(ruined)} is ruined."</p>
    }
  </section>

  damage = news.of_the_roof(night)

  if not damage.is_empty() {
    <section>
      <h3>"Up in the roof"</h3>
      <p class="damage">{damage.join(" ")}</p>
    </section>
  }

  jobs = news.of_the_jobs(shift)

  if not jobs.is_empty() {
    <section>
      <h3>"The slater and the carpenter"</h3>
      for line in jobs { <p class="work">{line}</p> }
    </section>
  }
  if not receipts.is_empty() { <Receipts receipts={receipts}/> }
}

view Receipts(receipts: List<Receipt>) {
  <section>
    <h3>"Receipts"</h3>
    <ul class="receipts">
      for receipt in receipts key receipt.booking.room {
        <li class.refunded={receipt.refund > 0}>
          <span>"{receipt.booking.room.label} " <small>"{visitors.name_on(receipt)} "</small></span>
          if receipt.refund > 0 {
            <span class="pints">"{receipt.pints.with_noun("pint", "pints")} "</span>
            <b class="danger">"{pounds(receipt.refund)} back of "</b>
          }
          <span class="number">{pounds(receipt.booking.paid)}</span>
        </li>
      }
    </ul>
  </section>
}

fn reputation_news(before: Int, after: Int) -> Text {
  if after == before { return "Your reputation stays at {after}." }
  "Your reputation {if after > before { "rises" } else { "falls" }} from {before} to {after}."
}
