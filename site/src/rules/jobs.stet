// The slater's and the carpenter's lists of jobs that are paid for, and still to be done.
import ./frame { Part, Timber }
import ./roof { Slate }

pub type Trade = slater | carpenter

pub type Job = slates(Slate) | timber(Timber) | wing(Part)

pub table Job.trade(self) -> Trade {
  :slates(_)             => :slater
  :timber(_) or :wing(_) => :carpenter
}

pub fn Job.label(self) -> Text {
  match self {
    :slates(slate) => slate.label
    :timber(timber) => timber.label
    :wing(part) => part.label
  }
}

pub data Booked { key job: Job, paid: Int }

// Both men's jobs are kept in one line, so that none can be on the wrong list.
pub type Lists { pub readonly waiting: List<Booked> = [] }
  // Nothing is booked twice.
  claim @waiting.all_distinct(booked => booked.job)

pub fn Lists.new() -> Lists { Lists {} }

// From the head down.
pub fn Lists.of(self, trade: Trade) -> List<Booked> {
  @waiting.filter(booked => booked.job.trade() == trade)
}

pub fn Lists.has(self, job: Job) -> Bool { @waiting.any(booked => booked.job == job) }

// How many are ahead of it on its list, or none if it isn't booked.
pub fn Lists.ahead_of(self, job: Job) -> Int? {
  @of(job.trade()).find_where(booked => booked.job == job)
}

pub fn Lists.book(edit self, job: Job, paid: Int) {
  require not @has(job)

  @waiting.push(Booked { job, paid })
}

pub fn Lists.put_first(edit self, job: Job) {
  require @has(job)

  claim @ahead_of(job) == 0
  claim @waiting.filter(it => it.job != job) == (old @waiting).filter(it => it.job != job)
  claim every booked: Booked { @waiting.has(booked) == (old @waiting).has(booked) }

  @waiting = @waiting.filter(it => it.job == job) + @waiting.filter(it => it.job != job)
}

pub fn Lists.cross_off(edit self, job: Job) { @waiting.retain(booked => booked.job != job) }
