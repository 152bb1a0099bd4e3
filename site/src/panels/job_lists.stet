// The slater's and the carpenter's lists, as they stand by day.
import page
import ../rules/inn { Inn }
import ../rules/jobs { Job, Trade }
import ../rules/shift
import ../session
import ./words { pounds, reasons }

pub view JobLists(inn: Inn) {
  <section>
    for trade in Trade.all { <JobList trade={trade} inn={inn}/> }
  </section>
}

view JobList(trade: Trade, inn: Inn) {
  list = inn.lists.of(trade)

  <div
    id={id_of(trade)}
    class="job-list for-{trade.name}"
    role="group"
    aria-label="The {trade.name}'s list"
    tabindex="-1"
  >
    <div class="row">
      <h3>"The {trade.name}'s list"</h3>
      if list.is_empty() { <small class="end">"Nothing booked"</small> }
    </div>
    if not list.is_empty() {
      <ol>
        for ahead, booked in list {
          hindrances = shift.foreseen_for(booked.job, inn)

          <li>
            <b class="place">{ahead + 1}</b>
            <span class="job">"{booked.job.label()} " <small>{pounds(booked.paid)}</small></span>
            if ahead > 0 {
              <button
                class="small"
                aria-label="Do this next: {booked.job.label()}"
                on.click={do_next(booked.job)}
              >
                "Do this next"
              </button>
            }
            if not hindrances.is_empty() {
              <span class="held warning">"Held up tonight by {reasons(hindrances)}."</span>
            }
          </li>
        }
      </ol>
    }
  </div>
}

fn id_of(trade: Trade) -> HtmlName { "list-{trade.name}" }

// The head of a list has no button, so the list itself takes over the focus.
fn do_next(job: Job) {
  session.give_order(:do_next(job))
  Window.focus(id_of(job.trade()))
}
