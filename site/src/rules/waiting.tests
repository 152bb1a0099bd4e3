// Plays busy games beside a plain model of the two lists, which is written from the rules' words.
import random
import ./frame { Part, Timber }
import ./game { Game }
import ./inn { Inn }
import ./jobs { Booked, Job }
import ./orders { Order }
import ./roof { Slate }
import ./samples
import ./shift

type Model { slater: List<Booked> = [], carpenter: List<Booked> = [] }

fn Model.order(edit self, order: Order, paid: Int) {
  match order {
    :reslate(slate) => @slater.push(Booked { job: :slates(slate), paid })
    :replace(timber) => @carpenter.push(Booked { job: :timber(timber), paid })
    :build(part) => @carpenter.push(Booked { job: :wing(part), paid })
    :do_next(job) => {
      @slater.sort_by(booked => booked.job != job)
      @carpenter.sort_by(booked => booked.job != job)
    }
    else => {}
  }
}

// Returns the jobs that are finished, and those that are passed over.
fn Model.do_jobs(edit self, dawn: Inn, gale: Str) -> (List<Job>, List<Job>) {
  var finished = List<Job>(), passed_over = List<Job>()
  if not @carpenter.is_empty() { finished.push(@carpenter.remove(0).job) }
  for at in 0..@slater.size {
    :slates(slate) = @slater[at].job else panic("the slater only has slates")
    sags = dawn.woodwork.rot_in(slate.rafter) >= 60 and not finished.has(:timber(slate.rafter))
    if not sags and not slate.name.starts_with(gale) {
      finished.push(@slater.remove(at).job)
      break
    }

    passed_over.push(:slates(slate))
  }

  (finished, passed_over)
}

fn likely_orders(today: Inn) -> List<Order> {
  today.slates().flat_map(it => [Order.reslate(it), :replace(it.rafter), :patch(it)])
    + today.timbers().map(it => Order.replace(it))
    + today.lists.waiting.map(it => Order.do_next(it.job))
    + [:build(:west_wing), :build(:east_wing), :inspect]
}

fn expect_only_these_mended(finished: [Job], dusk: Inn, after: Inn) {
  for timber in Timber.all {
    (was, now) = (dusk.woodwork.rot_in(timber), after.woodwork.rot_in(timber))
    expect if finished.has(:timber(timber)) { now == 0 } else { now >= was }
  }

  for slate in Slate.all {
    (was, now) = (dusk.roof.wear_of(slate), after.roof.wear_of(slate))
    expect if finished.has(:slates(slate)) { now == 0 } else { now >= was }
  }

  for part in Part.all {
    expect after.parts.count(it => it == part)
      == dusk.parts.count(it => it == part) + finished.count(it => it == :wing(part))
  }
}

test "the lists and the finished jobs match the model, and the desk's delays all come true" {
  set_time_limit(120s)
  var delays = 0, idle_slaters = 0
  for seed in 0..100 {
    var rng = random.new(seed), model = Model {}
    var played = Game { inn: Inn { ..samples.inn_from(seed), cash: 5000 } }
    for _ in 0..min(8, 40 - played.inn.turn) {
      today = played.inn
      for _ in 0..rng.below(12) {
        (orders, cash) = (likely_orders(played.inn), played.inn.cash)
        order = orders[rng.below(orders.size)]
        if played.play(:order(order)) { model.order(order, cash - played.inn.cash) }
      }

      dusk = played.inn
      expect dusk.lists.of(:slater) == model.slater and dusk.lists.of(:carpenter) == model.carpenter
      expect_only_these_mended([], today, dusk)

      expect played.play(:open_doors)
      last = played.last_season else panic("it was played")
      (finished, passed_over) =
        model.do_jobs(last.night.after, last.night.weather.gale?.name else "calm")
      expect last.shift.finished == finished
      expect last.shift.passed_over.map(it => it.job) == passed_over
      expect_only_these_mended(finished, dusk, played.inn)
      expect finished.all(job => shift.foreseen_for(job, dusk).is_empty())
      delays += passed_over.size
      if not passed_over.is_empty() and passed_over.size == dusk.lists.of(:slater).size {
        idle_slaters += 1
      }
    }
  }

  // The games would show little if the slater weren't often held up.
  expect delays > 100 and idle_slaters > 20
}
