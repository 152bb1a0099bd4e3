import ./night
import ./shift

fn with_cash(cash: Int) -> Inn { Inn { ..inn.inherit(1), cash } }

test "a repair can take the last pound, but no more" {
  expect Order.reslate(:west_1).refusal(with_cash(34)) == :too_dear
  var mended = with_cash(35)
  Order.reslate(:west_1).carry_out(edit mended)
  expect (mended.cash, mended.roof.condition(:west_1)) == (0, :broken)
  expect shift.do_jobs(mended, none).after.roof.condition(:west_1) == :tight
}

test "an inn that's in debt can still do what's free" {
  expect Order.shut(:suite).refusal(with_cash(-5)) is none
  expect Order.place_bucket(3).refusal(with_cash(-5)) == :too_dear
}

test "nothing is paid for twice" (order: Order) {
  var rich = Inn { ..with_cash(1000), survey_left: each(0, 1) }
  order.carry_out(edit rich) catch _ { return }
  if order.job() is not none {
    expect order.refusal(rich) == :booked
    rich = shift.do_jobs(rich, none).after
  }

  if order != :hire_porter { expect order.refusal(rich) is :needless | :not_surveyed }
}

test "an empty bucket is moved for nothing, and a full one can't be moved" {
  var leaky = with_cash(3)
  for order in [Order.place_bucket(4), :lift_bucket(4), :place_bucket(5)] {
    order.carry_out(edit leaky)
  }

  expect (leaky.cash, leaky.spare_buckets) == (0, 0) and leaky.buckets == [5]
  expect Order.lift_bucket(5).refusal(night.pass(leaky, leaky.weather()).after) == :bucket_heavy
}

test "without a survey only a sagging timber can be replaced, and refusals give no rot away" {
  blind = Inn { ..with_cash(100), survey_left: 0 }
  for timber in blind.timbers() {
    expect Order.replace(timber).refusal(blind)
      == (if timber == :west_knee { none } else { :not_surveyed })
  }
}

test "only a crack or a break can be patched, so tar can't keep a roof going forever" {
  mixed = Inn { ..with_cash(100), roof: roof.Roof([(:west_1, 59), (:west_2, 60), (:west_3, 95)]) }
  expect Order.patch(:west_1).refusal(mixed) == :needless
  expect Order.patch(:west_2).refusal(mixed) is none
  expect Order.patch(:west_3).refusal(mixed) == :nothing_to_tar
}

test "slates can't be booked on a sagging rafter until that rafter is" {
  var sagging = Inn { ..with_cash(100), woodwork: rot.Woodwork([(:west_1, 60), (:west_knee, 10)]) }
  expect Order.reslate(:west_1).refusal(sagging) == :rafter_sags
  Order.replace(:west_knee).carry_out(edit sagging)
  expect Order.reslate(:west_1).refusal(sagging) == :rafter_sags
  Order.replace(:west_1).carry_out(edit sagging)
  expect Order.reslate(:west_1).refusal(sagging) is none
}

test "a wing adds two bedrooms, and nothing can be done there until it's built" {
  var rich = with_cash(1000)
  expect Order.furnish(:willow).refusal(rich) == :not_built
  Order.build(:west_wing).carry_out(edit rich)
  expect (rich.rooms().size, rich.slates().size, rich.upkeep()) == (12, 12, 40)
  expect Order.furnish(:willow).refusal(rich) == :not_built
  rich = shift.do_jobs(rich, none).after
  expect rich.rooms().size == 14 and Order.furnish(:willow).refusal(rich) is none
  expect Order.place_bucket(15).refusal(rich) == :not_built
}

test "slates and upkeep cost more each year" {
  later = Inn { ..with_cash(0), turn: 9 }
  expect (Order.reslate(:west_1).price(later), later.upkeep()) == (43, 46)
}

test "there are beds for four porters" {
  expect Order.hire_porter.refusal(Inn { ..with_cash(0), porters: 3 }) is none
  expect Order.hire_porter.refusal(Inn { ..with_cash(0), porters: 4 }) == :no_beds
}

test "the roof of a wing that isn't built can't be mended" {
  for order in [Order.patch(:east_wing_1), :reslate(:east_wing_1), :replace(:east_wing_knee)] {
    expect order.refusal(with_cash(1000)) == :not_built
  }
}

test "Do this next is free, even in debt, and leaves the rest of both lists in order" {
  var busy = with_cash(1000)
  for order in [
    Order.reslate(:west_1), :replace(:prop), :reslate(:west_5), :build(:east_wing),
    :reslate(:east_4),
  ] {
    order.carry_out(edit busy)
  }

  busy.cash = -5
  Order.do_next(:slates(:east_4)).carry_out(edit busy)
  expect busy.cash == -5
  expect busy.lists.of(:slater).map(it => (it.job.label(), it.paid))
    == [("East slates 4", 25), ("West slates 1", 35), ("West slates 5", 35)]
  expect busy.lists.of(:carpenter).map(it => it.job) == [:timber(:prop), :wing(:east_wing)]

  // The first two head their lists, and the last isn't booked.
  for job in [Job.slates(:east_4), :timber(:prop), :slates(:east_1)] {
    expect Order.do_next(job).refusal(busy) == :needless
  }
}
