import ../rules/works { Work }
import ../session
import ./words { pounds }

// A button with its work's price, and the reason if it can't be done. Needless work gets none.
pub view OrderButton(work: Work, label: Str, hint: Str = "") {
  refusal = work.refusal(session.game.inn)

  if refusal == :needless { return }

  // A timber's price would give away how far it has rotted.
  price = if refusal is some(:not_surveyed | :booked) { 0 } else { work.price(session.game.inn) }
  note = refusal?.reason else hint

  <div class="order">
    <button disabled={refusal is not none} on.click={session.order(work)}>
      "{label} "
      if price > 0 { <b>{pounds(price)}</b> }
    </button>
    if not note.is_empty() { <small>{note}</small> }
  </div>
}
