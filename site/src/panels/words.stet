// Wording that several panels share.
import ../rules/rooms { Room }
import ../rules/shift { Hindrance }

pub fn pounds(amount: Int) -> Text {
  if amount < 0 { "−£{amount.abs().with_commas()}" } else { "£{amount.with_commas()}" }
}

pub fn listed(rooms: [Room]) -> Text {
  var labels = rooms.map(room => "{room.label}")
  last = labels.pop() else return ""
  if labels.is_empty() { last } else { "{labels.join(", ")} and {last}" }
}

pub fn reasons(hindrances: [Hindrance]) -> Text {
  hindrances
    .map(hindrance => match hindrance {
      :gale(side) => "the {side.name} gale"
      :sagging_rafter => "a sagging rafter"
    })
    .join(" and ")
}

expect reasons([:gale(:east), :sagging_rafter]) == "the east gale and a sagging rafter"
expect pounds(-1200) == "−£1,200"
expect listed([:swan]) == "Swan"
expect listed([:swan, :eel, :toad]) == "Swan, Eel and Toad"
