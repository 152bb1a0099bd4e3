// What a night brought, in words.
import ../rules/night { Night }
import ../rules/rot
import ../rules/shift { Shift }
import ./words { listed, reasons }

pub fn of_the_hour(night: Night, hour: Int) -> Text {
  now = night.storm.hours[hour].water
  earlier = night.storm.hours[..hour].map(it => it.water)
  pints = now.entered - (earlier.last() else night.before.water).entered
  if pints == 0 { return "Not a drop gets in." }

  reached = night.before.rooms()
    .filter(room => now.in_room(room) > 0 and earlier.all(it => it.in_room(room) == 0))
  inflow = "{pints.with_noun("pint gets", "pints get")} in."
  if reached.is_empty() { inflow } else { "{inflow} The water reaches {listed(reached)}!" }
}

// Only what anyone can see, so that this doesn't do the surveyor's job.
pub fn of_the_roof(night: Night) -> List<Text> {
  (before, after) = (night.before, night.after)
  breached = night.breached_slates()
  var news = List<Text>()
  for slate in before.slates() {
    match night.wind_damage(slate) {
      some(:holed | :widened) => news.push("{slate.label} have {night.roof.condition(slate).name}.")
      some(:loosened) if breached.has(slate) =>
        news.push("{slate.label} worked loose and let in a patch's water.")
      else => {}
    }

    if before.roof.is_patched(slate) and not after.roof.is_patched(slate) {
      news.push("The patch has peeled off {slate.label}.")
    }
  }

  for timber in before.timbers() {
    (was, now) = (before.woodwork.rot_in(timber), after.woodwork.rot_in(timber))
    if was < rot.sagging <= now { news.push("{timber.label} has begun to sag.") }
    if was < rot.rotten <= now { news.push("{timber.label} has rotted through.") }
  }

  news
}

pub fn of_the_jobs(shift: Shift) -> List<Text> {
  shift.finished.map(job => "The {job.trade().name} finished {job.label()}.")
    + shift.passed_over.map(
      delay => "The slater passed over {delay.job.label()}, because of {reasons(delay.hindrances)}."
    )
}
