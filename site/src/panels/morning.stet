// The night as it goes by, and the reckoning in the morning.
import ../rules/night { Night }
import ../rules/scene { Scene }
import ./sums { Sums }
import ./visitors
import ./words { listed, pounds }

const clock: List<Text> = [
  "Ten o'clock", "Eleven o'clock", "Midnight", "One o'clock", "Two o'clock", "Three o'clock",
  "Four o'clock", "Five o'clock",
]

pub view NightWatch(hour: Int, scene: Scene) {
  wet = scene.rooms.filter(shown => shown.pints > 0).map(shown => shown.room)

  <section>
    <h2>{clock[hour]}</h2>
    <progress aria-label="The night" value={hour + 1} max={clock.size}></progress>
    <p>
      if wet.is_empty() { "Every bed is dry so far." } else { "Water has got into {listed(wet)}." }
    </p>
  </section>
}

pub view Morning(night: Night) {
  receipts = night.receipts.sorted_by(receipt => -receipt.refund)
  refunded = receipts.count(receipt => receipt.refund > 0)
  accounts = night.accounts

  <section>
    <h2>
      if refunded == 0 { "No complaints" } else { {refunded.with_noun("wet guest", "wet guests")} }
    </h2>
    if receipts.first() is some(loudest) {
      <blockquote>
        "“{visitors.remark_on(loudest)}”" <cite>{visitors.name_on(loudest)}</cite>
      </blockquote>
    } else {
      <p>"Nobody stayed."</p>
    }
    <Sums
      lines={[
        ("Rent", accounts.rent), ("Refunds", -accounts.refunds), ("Wages", -accounts.wages),
        ("Upkeep", -accounts.upkeep), ("Profit", accounts.profit()),
      ]}
    />
    <p class="muted">{reputation_news(night.before.reputation, night.after.reputation)}</p>
  </section>
  <section hidden={receipts.is_empty()}>
    <h3>"Receipts"</h3>
    <ul class="receipts">
      for receipt in receipts key receipt.booking.room {
        <li>
          <span>"{receipt.booking.room.label} " <small>"{visitors.name_on(receipt)} "</small></span>
          if receipt.refund > 0 { <b class="danger">"{pounds(receipt.refund)} back of "</b> }
          <span class="number">{pounds(receipt.booking.paid)}</span>
        </li>
      }
    </ul>
  </section>
}

fn reputation_news(before: Int, after: Int) -> Text {
  if after == before { return "Your reputation stays at {after}." }
  "Your reputation {if after > before { "rises" } else { "falls" }} from {before} to {after}."
}
