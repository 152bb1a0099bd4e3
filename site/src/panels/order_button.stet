import ../rules/orders { Order }
import ../session
import ./words { pounds }

// A button with its order's price, and the reason if it's refused. A needless order gets none.
pub view OrderButton(order: Order, label: Str, hint: Str = "") {
  refusal = order.refusal(session.game.inn)

  if refusal == :needless { return }

  // A timber's price would give away how far it has rotted.
  price = if refusal == :not_surveyed { 0 } else { order.price(session.game.inn) }
  note = refusal?.reason else hint

  <div class="order">
    <button disabled={refusal is not none} on.click={session.give_order(order)}>
      "{label} "
      if price > 0 { <b>{pounds(price)}</b> }
    </button>
    if not note.is_empty() { <small>{note}</small> }
  </div>
}

// The button for an order that books a job. Once that's booked, this gives its place instead.
pub view BookingButton(order: Order, label: Str, hint: Str = "") {
  job = order.job() else panic("this is only for an order that books a job")
  (lists, list) = (session.game.inn.lists, "the {job.trade().name}'s list")

  if lists.ahead_of(job) is some(ahead) {
    <p class="booked" role="status">"Booked and paid for, as number {ahead + 1} on {list}."</p>
    <OrderButton order={:do_next(job)} label="Do this next"/>
  } else {
    others = lists.of(job.trade()).size.with_noun("job", "jobs")
    wait = "This won't be done before tonight's rain. It joins {list}, with {others} ahead of it."

    <OrderButton order={order} label={label} hint={"{wait} {hint}".trim()}/>
  }
}
