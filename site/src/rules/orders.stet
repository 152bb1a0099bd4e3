// All that an innkeeper can order between storms, with its price and the reasons to refuse it.
// Three of these orders only book a job, which the men finish later. The rest take effect at once.
import ./frame { Part, Spot, Timber }
import ./inn { Inn, most_porters, survey_seasons }
import ./jobs { Booked, Job }
import ./roof { Condition, Slate, patch_seasons }
import ./rooms { Room }
import ./rot

pub type Order =
  | place_bucket(Spot)
  | lift_bucket(Spot)
  | hire_porter
  | dismiss_porter
  | patch(Slate)
  | reslate(Slate)
  | inspect
  | replace(Timber)
  | shut(Room)
  | reopen(Room)
  | furnish(Room)
  | build(Part)
  | do_next(Job)

pub table Refusal | reason: Str {
  game_over       | "Your time at the inn is over."
  too_dear        | "There isn't enough in the till."
  needless        | "That doesn't need doing."
  booked          | "It's already booked."
  not_built       | "That wing hasn't been built."
  bucket_heavy    | "It has water in it, and only a porter can carry that down."
  no_beds         | "There are no beds for more porters."
  nothing_to_tar  | "There are no slates left to tar."
  rafter_sags     | "New slates won't sit on a sagging rafter. Book the carpenter for that first."
  not_surveyed    | "The carpenter won't cut on a guess. Have the roof inspected first."
}

// The job that this books, or none if it takes effect at once.
pub fn Order.job(self) -> Job? {
  match self {
    :reslate(slate) => :slates(slate)
    :replace(timber) => :timber(timber)
    :build(part) => :wing(part)
    else => none
  }
}

pub fn price_of_bucket(inn: Inn) -> Int {
  if inn.spare_buckets > 0 { 0 } else { 3 }
}

// The slater's prices rise each year, which keeps buckets and tar tempting to the end.
fn price_to_reslate(condition: Condition, year: Int) -> Int {
  15 + 10 * Int(condition.hole) + 4 * year
}

pub fn Order.price(self, inn: Inn) -> Int {
  match self {
    :place_bucket(_) => price_of_bucket(inn)
    :lift_bucket(_) | :hire_porter | :dismiss_porter | :shut(_) | :reopen(_) | :do_next(_) => 0
    :patch(_) => 6
    :reslate(slate) => price_to_reslate(inn.roof.condition(slate), inn.years_kept())
    :inspect => 20
    :replace(timber) => rot.price_to_replace(inn.woodwork.rot_in(timber))
    :furnish(_) => 35
    :build(_) => 180
  }
}

pub fn Order.refusal(self, inn: Inn) -> Refusal? {
  if inn.ending() is not none { return :game_over }
  if not inn.parts.has(@part()) { return :not_built }
  if @job() is some(job) and inn.lists.has(job) { return :booked }
  if @is_needless(inn) { return :needless }
  match self {
    :lift_bucket(spot) if inn.water.in_bucket(spot) > 0 => :bucket_heavy
    :hire_porter if inn.porters >= most_porters => :no_beds
    :patch(slate) if inn.roof.condition(slate) == :gone => :nothing_to_tar
    :reslate(slate)
      if inn.woodwork.sags(slate.rafter) and not inn.lists.has(:timber(slate.rafter)) =>
        :rafter_sags
    :replace(timber) if inn.known_rot(timber) is none => :not_surveyed
    else => if @price(inn) > max(0, inn.cash) { :too_dear } else { none }
  }
}

// The part of the inn that has to be standing first.
fn Order.part(self) -> Part {
  match self {
    :place_bucket(spot) | :lift_bucket(spot) => frame.part_at(spot)
    :patch(slate) | :reslate(slate) => slate.rafter.part
    :replace(timber) => timber.part
    :shut(room) | :reopen(room) | :furnish(room) => room.part()
    :hire_porter | :dismiss_porter | :inspect | :build(_) | :do_next(_) => :house
  }
}

fn Order.is_needless(self, inn: Inn) -> Bool {
  match self {
    :place_bucket(spot) => inn.buckets.has(spot)
    :lift_bucket(spot) => not inn.buckets.has(spot)
    :hire_porter => false
    :dismiss_porter => inn.porters == 0
    :patch(slate) =>
      inn.roof.condition(slate).hole == 0 or inn.roof.patch_left(slate) == patch_seasons
    :reslate(slate) => inn.roof.condition(slate) == :tight
    :inspect => inn.is_surveyed()
    :replace(timber) => inn.known_rot(timber) == 0
    :shut(room) => inn.shut.has(room)
    :reopen(room) => not inn.shut.has(room)
    :furnish(room) => inn.furnished.has(room)
    :build(part) => inn.parts.has(part)
    :do_next(job) => inn.lists.ahead_of(job) is none | some(0)
  }
}

// What the innkeeper expects to find afterward. For a job, that's only its place on a list.
pub spec fn Order.has_taken_effect(self, before: Inn, after: Inn) -> Bool {
  match self {
    :place_bucket(spot) => after.buckets.has(spot)
    :lift_bucket(spot) => not after.buckets.has(spot) and after.spare_buckets > before.spare_buckets
    :hire_porter => after.porters == before.porters + 1
    :dismiss_porter => after.porters == before.porters - 1
    :patch(slate) => after.roof.patch_left(slate) == patch_seasons
    :reslate(slate) => after.lists.has(:slates(slate))
    :inspect => after.survey_left == survey_seasons
    :replace(timber) => after.lists.has(:timber(timber))
    :shut(room) => after.shut.has(room)
    :reopen(room) => not after.shut.has(room)
    :furnish(room) => after.rent_of(room) > before.rent_of(room)
    :build(part) => after.lists.has(:wing(part))
    :do_next(job) => after.lists.ahead_of(job) == 0
  }
}

pub fn Order.carry_out(self, edit inn: Inn) {
  // Any order that the desk offers is carried out, at the price that it shows.
  claim fails == (@refusal(old inn) is not none)
  claim if succeeds { @has_taken_effect(old inn, inn) }
  claim if fails { identical(inn, old inn) } else { inn.cash == old inn.cash - @price(old inn) }

  // The inn lives on its own receipts: no order brings money in, and none is given on credit.
  claim min(0, old inn.cash) <= inn.cash <= old inn.cash

  // No order takes water off the account, or empties a bucket.
  claim inn.water.entered == old inn.water.entered and inn.water.carries_on_from(old inn.water)
  claim every spot: Spot { inn.water.in_bucket(spot) == old inn.water.in_bucket(spot) }

  // No order mends anything, or adds a wing. That takes a finished job.
  claim inn.woodwork == old inn.woodwork and inn.parts == old inn.parts
  claim every slate: Slate { inn.roof.wear_of(slate) == old inn.roof.wear_of(slate) }

  // A booking joins the end of its list, at what was paid. "Do this next" leaves the rest in order,
  // and no other order touches the lists.
  spec waited = old inn.lists.waiting
  claim if succeeds and @job() is some(job) {
    inn.lists.waiting == waited + [Booked { job, paid: old inn.cash - inn.cash }]
  }

  claim if self is :do_next(job) {
    inn.lists.waiting.filter(it => it.job != job) == waited.filter(it => it.job != job)
      and every booked: Booked { inn.lists.waiting.has(booked) == waited.has(booked) }
  } else if @job() is none {
    inn.lists == old inn.lists
  }

  // No order moves a bucket, or shuts or opens a room, but the one that it names.
  claim every spot: Spot {
    self == :place_bucket(spot)
      or self == :lift_bucket(spot)
      or inn.buckets.has(spot) == old inn.buckets.has(spot)
  }

  claim every room: Room {
    self == :shut(room) or self == :reopen(room) or inn.shut.has(room) == old inn.shut.has(room)
  }

  if @refusal(inn) is some(refusal) { fail refusal }
  price = @price(inn)
  inn.cash -= price
  match self {
    :place_bucket(spot) => {
      inn.buckets.push(spot)
      inn.spare_buckets = max(0, inn.spare_buckets - 1)
    }
    :lift_bucket(spot) => {
      inn.buckets.retain(other => other != spot)
      inn.spare_buckets += 1
    }
    :hire_porter => inn.porters += 1
    :dismiss_porter => inn.porters -= 1
    :patch(slate) => inn.roof.patch(slate)
    :reslate(slate) => inn.lists.book(:slates(slate), price)
    :inspect => inn.survey_left = survey_seasons
    :replace(timber) => inn.lists.book(:timber(timber), price)
    :shut(room) => inn.shut.push(room)
    :reopen(room) => inn.shut.retain(other => other != room)
    :furnish(room) => inn.furnished.push(room)
    :build(part) => inn.lists.book(:wing(part), price)
    :do_next(job) => inn.lists.put_first(job)
  }
}
