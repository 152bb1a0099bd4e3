// The porters and the surveyor.
import icons { Icon }
import ../rules/inn { Inn, porter_wage, survey_seasons }
import ../rules/orders { Order }
import ../session
import ./order_button { OrderButton }
import ./words { pounds }

pub view Staff(inn: Inn) {
  <section>
    <div class="row">
      <h3>{inn.porters.with_noun("porter", "porters")}</h3>
      <button
        class="icon end"
        aria-label="Dismiss a porter"
        disabled={Order.dismiss_porter.refusal(inn) is not none}
        on.click={session.give_order(:dismiss_porter)}
      >
        <Icon name={icons.minus}/>
      </button>
      <button
        class="icon"
        aria-label="Hire a porter"
        disabled={Order.hire_porter.refusal(inn) is not none}
        on.click={session.give_order(:hire_porter)}
      >
        <Icon name={icons.plus}/>
      </button>
    </div>
    <small>"Each empties one bucket an hour, for {pounds(porter_wage)} a season."</small>
  </section>
  <section>
    if inn.is_surveyed() {
      <h3>"The survey holds for {inn.survey_left.with_noun("night", "nights")}"</h3>
      <small>
        "It shows the rot, the wear, the slates that will crack tonight, and where the water will go."
      </small>
    } else {
      <h3>"The survey is out of date"</h3>
      <OrderButton
        order={:inspect}
        label="Inspect the roof"
        hint="See the rot and the water for {survey_seasons} nights. This can't be undone."
      />
    }
  </section>
}
