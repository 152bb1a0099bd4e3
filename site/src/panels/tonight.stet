// What to expect of the coming night.
import ../rules/inn { Inn, overdraft }
import ../rules/night { Night }
import ./words { listed, pounds }

pub view Tonight(inn: Inn, forecast: Night?) {
  bookings = inn.bookings()
  rent = bookings.sum(booking => Int(booking.paid))
  turned_away = inn.travelers() - bookings.size

  <section>
    <h2>"Tonight: {inn.weather().describe().lower_ascii()}"</h2>
    <p class="takings">
      "{bookings.size.with_noun("guest", "guests")} will pay {pounds(rent)}. "
      "Upkeep and wages come to {pounds(inn.upkeep() + inn.wages())}."
      if turned_away > 0 { " You have no room for {turned_away} more." }
    </p>
    <Outlook forecast={forecast}/>
    if inn.cash < 0 {
      <p class="alert danger">
        "You're in debt. The bank takes the inn if you owe more than {pounds(overdraft)}."
      </p>
    }
  </section>
}

view Outlook(forecast: Night?) {
  if forecast is some(feared) {
    wet = feared.refunded_rooms()
    if wet.is_empty() {
      <p class="outlook alert success">"Every guest will stay dry."</p>
    } else {
      <p class="outlook alert warning">
        "Guests may get wet in {listed(wet)}, for up to {pounds(feared.accounts.refunds)} in refunds."
      </p>
    }
  } else {
    <p class="outlook alert">"With no survey, you'll have to trace the timbers by eye."</p>
  }
}
