// The work that the carpenter and the slater do after a night. Nothing else mends the inn.
import ./inn { Inn }
import ./jobs { Job }
import ./weather { Side }

// What keeps the slater from a job.
pub type Hindrance = gale(Side) | sagging_rafter

pub data Delay { key job: Job, hindrances: List<Hindrance> }

pub data Shift { finished: List<Job>, passed_over: List<Delay>, after: Inn }

fn hindrances_to(job: Job, gale: Side?, inn: Inn) -> List<Hindrance> {
  var found = List<Hindrance>()
  :slates(slate) = job else return found
  if gale == slate.side() { found.push(:gale(slate.side())) }
  if inn.woodwork.sags(slate.rafter) { found.push(:sagging_rafter) }
  found
}

// `dawn` is the inn as the night left it, and `gale` is that night's.
pub fn work(dawn: Inn, gale: Side?) -> Shift {
  var shift = Shift { finished: [], passed_over: [], after: dawn }
  if dawn.lists.of(:carpenter).first() is some(booked) { shift.finish(booked.job) }
  for booked in dawn.lists.of(:slater) {
    hindrances = hindrances_to(booked.job, gale, shift.after)
    if hindrances.is_empty() {
      shift.finish(booked.job)
      break
    }

    shift.passed_over.push(Delay { job: booked.job, hindrances })
  }

  shift
}

// What can be seen by day to hold up a job tonight. The carpenter works first, so a rafter that
// heads his list is no hindrance.
pub fn foreseen_for(job: Job, today: Inn) -> List<Hindrance> {
  gale = today.weather().gale
  hindrances_to(job, gale, work(today, gale).after)
}

fn Shift.finish(edit self, job: Job) {
  @finished.push(job)
  @after.lists.cross_off(job)
  match job {
    :slates(slate) => @after.roof.reslate(slate)
    :timber(timber) => {
      @after.woodwork.replace(timber)
      @after.water.dry_out(timber)
    }
    :wing(part) => @after.parts.push(part)
  }
}
