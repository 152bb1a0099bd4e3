import ./night
import ./orders { Order }
import ./roof { Slate }
import ./rot { Woodwork }

fn with_booked(waiting: [Job]) -> Inn {
  var booked = inn.inherit(1)
  for job in waiting { booked.lists.book(job, 10) }
  booked
}

fn still_waiting(shift: Shift) -> List<Job> { shift.after.lists.waiting.map(it => it.job) }

test "with nothing booked, nothing changes" {
  expect do_jobs(inn.inherit(1), :west)
    == Shift { finished: [], passed_over: [], after: inn.inherit(1) }
}

test "each man finishes just his first job" {
  dawn = with_booked([:slates(:west_1), :slates(:east_1), :wing(:west_wing), :timber(:west_knee)])
  shift = do_jobs(dawn, none)
  expect shift.finished == [:wing(:west_wing), :slates(:west_1)] and shift.passed_over.is_empty()
  expect still_waiting(shift) == [:slates(:east_1), :timber(:west_knee)]
  expect shift.after.rooms().size == 14 and shift.after.woodwork == dawn.woodwork
  expect [Slate.west_1, :east_1].map(it => shift.after.roof.wear_of(it)) == [0, 78]
}

test "a gale keeps the slater off its side and that side's wing, but doesn't stop the carpenter" {
  waiting: List<Job> = [
    :slates(:west_wing_1), :slates(:west_1), :slates(:east_1), :slates(:west_5), :timber(:west_1),
  ]
  shift = do_jobs(with_booked(waiting), :west)
  expect shift.finished == [:timber(:west_1), :slates(:east_1)]
  expect shift.passed_over == waiting[..2].map(job => Delay { job, hindrances: [:gale(:west)] })
  expect still_waiting(shift) == [:slates(:west_wing_1), :slates(:west_1), :slates(:west_5)]
}

test "all the slates that are named for a side face its gale" {
  for slate in Slate.all { expect slate.name.starts_with(slate.side().name) }
}

test "slates wait on a sagging rafter until the carpenter has replaced it" {
  var dawn = with_booked([:timber(:prop), :timber(:west_1), :slates(:west_1)])
  dawn.woodwork = Woodwork([(:west_1, 60), (:prop, 60)])
  expect do_jobs(dawn, :west).passed_over[0].hindrances == [:gale(:west), :sagging_rafter]
  first = do_jobs(dawn, none)
  expect first.passed_over == [Delay { job: :slates(:west_1), hindrances: [:sagging_rafter] }]
  expect do_jobs(first.after, none).finished == [:timber(:west_1), :slates(:west_1)]
}

test "a patch goes with the old slates, a new timber is sound, and the old one's water counts as dried" {
  var booked = inn.inherit(1)
  for order in [Order.reslate(:east_1), :replace(:west_knee)] { order.carry_out(edit booked) }
  var dawn = night.pass(booked, booked.weather().at_its_worst()).after
  dawn.roof.patch(:east_1)
  expect (dawn.water.in_timber(:west_knee), dawn.water.dried) == (8, 0)
  after = do_jobs(dawn, none).after
  expect (after.water.in_timber(:west_knee), after.water.dried) == (0, 8)
  expect after.woodwork.rot_in(:west_knee) == 0 and not after.roof.is_patched(:east_1)
}
