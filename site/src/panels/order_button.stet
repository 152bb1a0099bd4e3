import ../rules/works { Work }
import ../session
import ./words { pounds }

// A button with its work's price, and the reason if it can't be done. Needless work gets none.
pub view OrderButton(work: Work, label: Str, hint: Str = "") {
  refusal = work.refusal(session.game.inn)

  if refusal == :needless { return }

  // A timber's price would give away how far it has rotted.
  price = if refusal == :not_surveyed { 0 } else { work.price(session.game.inn) }
  note = refusal?.reason else hint

  <div class="order">
    <button disabled={refusal is not none} on.click={session.order(work)}>
      "{label} "
      if price > 0 { <b>{pounds(price)}</b> }
    </button>
    if not note.is_empty() { <small>{note}</small> }
  </div>
}

// The button for work that books a job. Once that's booked, this gives its place instead.
pub view BookingButton(work: Work, label: Str, hint: Str = "") {
  job = work.job() else panic("this is only for work that books a job")
  (lists, list) = (session.game.inn.lists, "the {job.trade().name}'s list")

  if lists.ahead_of(job) is some(ahead) {
    <p class="booked" role="status">"Booked and paid for, as number {ahead + 1} on {list}."</p>
    <OrderButton work={:do_next(job)} label="Do this next"/>
  } else {
    others = lists.of(job.trade()).size.with_noun("job", "jobs")
    wait = "This won't be done before tonight's rain. It joins {list}, with {others} ahead of it."

    <OrderButton work={work} label={label} hint={"{wait} {hint}".trim()}/>
  }
}
