// Wording that several panels share.
import ../rules/rooms { Room }

pub fn pounds(amount: Int) -> Text {
  if amount < 0 { "−£{amount.abs().with_commas()}" } else { "£{amount.with_commas()}" }
}

pub fn listed(rooms: [Room]) -> Text {
  var labels = rooms.map(room => "{room.label}")
  last = labels.pop() else return ""
  if labels.is_empty() { last } else { "{labels.join(", ")} and {last}" }
}

expect pounds(-1200) == "−£1,200"
expect listed([:swan]) == "Swan"
expect listed([:swan, :eel, :toad]) == "Swan, Eel and Toad"
