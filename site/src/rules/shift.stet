// The jobs that the carpenter and the slater do after a night. Nothing else mends the inn.
import ./frame { Part, Spot, Timber }
import ./inn { Inn }
import ./jobs { Booked, Job, Trade }
import ./roof { Slate }
import ./weather { Side }

// What keeps the slater from a job.
pub type Hindrance = gale(Side) | sagging_rafter

pub data Delay { key job: Job, hindrances: List<Hindrance> }

pub data Shift { finished: List<Job>, passed_over: List<Delay>, after: Inn }

fn hindrances_to(job: Job, gale: Side?, inn: Inn) -> List<Hindrance> {
  var found = List<Hindrance>()
  :slates(slate) = job else return found
  if gale == slate.side() { found.push(:gale(slate.side())) }
  if inn.woodwork.sags(slate.rafter) { found.push(:sagging_rafter) }
  found
}

// Whether the slater can do it, with the timbers as they stand in `inn`.
spec fn is_workable(job: Job, gale: Side?, inn: Inn) -> Bool {
  :slates(slate) = job else return true
  gale != slate.side() and inn.woodwork.rot_in(slate.rafter) < 60
}

spec fn without(waiting: [Booked], jobs: [Job]) -> [Booked] {
  waiting.filter(it => not jobs.has(it.job))
}

// `after` has had these jobs done, and no other timber, slates or wing have changed.
spec fn are_done(jobs: [Job], before: Inn, after: Inn) -> Bool {
  timbers = every timber: Timber {
    (after.woodwork.rot_in(timber), after.water.in_timber(timber))
      == if jobs.has(:timber(timber)) {
        (0, 0)
      } else {
        (before.woodwork.rot_in(timber), before.water.in_timber(timber))
      }
  }

  slates = every slate: Slate {
    (after.roof.wear_of(slate), after.roof.patch_left(slate))
      == if jobs.has(:slates(slate)) {
        (0, 0)
      } else {
        (before.roof.wear_of(slate), before.roof.patch_left(slate))
      }
  }

  wings = every part: Part {
    after.parts.has(part) == (before.parts.has(part) or jobs.has(:wing(part)))
  }

  timbers and slates and wings
}

// `dawn` is the inn as the night left it, and `gale` is that night's.
pub fn do_jobs(dawn: Inn, gale: Side?) -> Shift {
  // Each job is either finished or still waiting, and those that wait keep their order.
  claim every job in result.finished { dawn.lists.has(job) }
  claim result.after.lists.waiting == without(dawn.lists.waiting, result.finished)
  claim are_done(result.finished, dawn, result.after)

  // Neither man finishes more than one job, and each takes the first that he can do.
  claim every trade: Trade { result.finished.count(job => job.trade() == trade) <= 1 }
  claim if dawn.lists.of(:carpenter).first() is some(first) { result.finished.has(first.job) }

  // The slater passes over those ahead of it, or over all if there's none.
  spec slates = dawn.lists.of(:slater)
  spec passed = result.passed_over.size
  claim passed <= slates.size and every i in 0..passed {
    result.passed_over[i].job == slates[i].job
      and not is_workable(slates[i].job, gale, result.after)
  }

  claim if passed < slates.size { result.finished.has(slates[passed].job) }

  // No slates are laid in the teeth of the gale, or on a rafter that sags.
  claim every job in result.finished { is_workable(job, gale, result.after) }

  // The jobs cost nothing more, and lose no water. An old timber's can only count as dried.
  claim result.after == Inn {
    ..dawn,
    roof: result.after.roof,
    woodwork: result.after.woodwork,
    water: result.after.water,
    parts: result.after.parts,
    lists: result.after.lists,
  }

  claim result.after.water.entered == dawn.water.entered
  claim result.after.water.carries_on_from(dawn.water)
  claim result.after.water.caught() == dawn.water.caught()
    and result.after.water.drained == dawn.water.drained
  claim every spot: Spot {
    result.after.water.in_bucket(spot) == dawn.water.in_bucket(spot)
  }

  var after = dawn, finished = List<Job>()
  if dawn.lists.of(:carpenter).first() is some(booked) {
    finish(booked.job, edit after)
    finished.push(booked.job)
  }

  prove after.lists.waiting == without(dawn.lists.waiting, finished)
  slaters_list = dawn.lists.of(:slater)
  passed_over = delays_in(slaters_list, gale, after)
  if slaters_list.get(passed_over.size) is some(booked) {
    proof crossing_off_adds_up(dawn.lists.waiting, finished, booked.job)
    finish(booked.job, edit after)
    finished.push(booked.job)
  }

  Shift { finished, passed_over, after }
}

// The slater's jobs that are ahead of the first one that he can do.
fn delays_in(list: [Booked], gale: Side?, inn: Inn) -> List<Delay> {
  var delays = List<Delay>()
  for booked in list {
    hindrances = hindrances_to(booked.job, gale, inn)
    if hindrances.is_empty() { break }
    delays.push(Delay { job: booked.job, hindrances })
  }

  delays
}

// What can be seen by day to hold up a job tonight. The carpenter works first, so a rafter that
// heads his list is no hindrance.
pub fn foreseen_for(job: Job, today: Inn) -> List<Hindrance> {
  gale = today.weather().gale
  hindrances_to(job, gale, do_jobs(today, gale).after)
}

fn finish(job: Job, edit inn: Inn) {
  claim are_done([job], old inn, inn)

  inn.lists.cross_off(job)
  match job {
    :slates(slate) => inn.roof.reslate(slate)
    :timber(timber) => {
      inn.woodwork.replace(timber)
      inn.water.dry_out(timber)
    }
    :wing(part) => inn.parts.push(part)
  }
}

// Crossing off jobs in turn leaves what crossing them all off at once would.
proof fn crossing_off_adds_up(waiting: [Booked], jobs: [Job], job: Job) {
  claim without(waiting, jobs).filter(it => it.job != job) == without(waiting, jobs + [job])

  if waiting.size > 0 { crossing_off_adds_up(waiting[..waiting.size - 1], jobs, job) }
}
