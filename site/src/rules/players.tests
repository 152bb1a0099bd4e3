// Innkeepers with simple habits, who play whole games to show that its choices matter.
import ./frame { Part }
import ./game { Diary, Game }
import ./inn
import ./night
import ./orders { Order }
import ./roof { Slate }
import ./survey

// Each does all that the one before does, and more.
pub type Habit = idler | bucketeer | mender | builder

// An order that's refused is simply left undone.
fn Game.order(edit self, order: Order) { _ = @play(:order(order)) }

fn Game.open_doors(edit self) { _ = @play(:open_doors) }
fn Game.diary(self) -> Diary { Diary(@inn.seed, moves: @moves) }

pub fn play(habit: Habit, seed: Int, seasons: Int = 40) -> Diary {
  var game = Diary(seed).replay()
  while game.inn.ending() is none and game.inn.turn < seasons {
    if habit != :idler { game.set_buckets() }
    if habit is :mender | :builder { game.mend() }
    if habit == :builder { game.improve() }
    if habit != :idler { game.choose_porters() }
    game.open_doors()
  }

  game.diary()
}

// A mender who always keeps a survey, tars what has to wait, and puts sagging rafters first.
pub fn play_with_care(seed: Int) -> Diary {
  var game = Diary(seed).replay()
  while game.inn.ending() is none {
    game.order(:inspect)
    game.set_buckets()
    game.mend()
    game.hurry_rafters()
    game.tar_with_care()
    game.set_buckets()
    game.choose_porters()
    game.open_doors()
  }

  game.diary()
}

// Late games that have, between them, all the kinds of leak that the test below lists.
pub fn bodged_games() -> List<Diary> { [build_then_bodge(19, 38), build_then_bodge(31, 35)] }

// If a change to the rules fails this, choose other seeds above.
test "the bodged games have leaking wings, sags, and water and patches that reach the gutter" {
  nights = bodged_games().filter_map(diary => survey.forecast(diary.replay().inn))
  streams = nights.flat_map(it => it.storm.streams)
  for part in Part.all { expect streams.any(it => it.leak.entry.rafter.part == part) }
  expect streams.any(it => it.route.outlet == :gutter)
  expect streams.any(it => it.route.last().outlet(false) != it.route.outlet)
  expect streams.any(it => it.leak.entry != it.leak.hole)
  expect nights.any(
    it => Slate.all.any(slate => it.roof.is_patched(slate) and it.roof.entry_for(slate) is none)
  )
}

// A builder who loses heart after six years, and from then on only sets buckets and tars holes.
fn build_then_bodge(seed: Int, seasons: Int) -> Diary {
  var game = play(:builder, seed, seasons: 24).replay()
  while game.inn.ending() is none and game.inn.turn < seasons {
    game.open_doors()
    game.order(:inspect)
    for slate in game.inn.slates() {
      if not game.inn.roof.is_patched(slate) { game.order(:patch(slate)) }
    }

    game.set_buckets()
  }

  game.diary()
}

fn Game.set_buckets(edit self) {
  for stream in night.pass(@inn, @inn.weather()).storm.streams {
    if stream.route.outlet is :drip(spot) { @order(:place_bucket(spot)) }
  }
}

fn Game.choose_porters(edit self) {
  costs = List.filled_by(inn.most_porters + 1, porters => {
    accounts = night.pass(inn.Inn { ..@inn, porters }, @inn.weather().at_its_worst()).accounts
    accounts.wages + accounts.refunds
  })

  best = costs.find(costs.min() else 0) else 0
  while @inn.porters < best { @order(:hire_porter) }
  while @inn.porters > best { @order(:dismiss_porter) }
}

fn Game.mend(edit self) {
  for leak in @inn.roof.leaks().sorted_by(leak => -Int(leak.size)) {
    if @inn.woodwork.sags(leak.hole.rafter) { @order(:replace(leak.hole.rafter)) }
    @order(:reslate(leak.hole))
  }

  if @inn.turn % 8 == 7 { @order(:inspect) }
  for timber in @inn.timbers() {
    if @inn.known_rot(timber) is some(30..) and @inn.roof.leaks().size < 3 {
      @order(:replace(timber))
    }
  }
}

fn Game.hurry_rafters(edit self) {
  for leak in @inn.roof.leaks() {
    if @inn.woodwork.sags(leak.hole.rafter) { @order(:do_next(:timber(leak.hole.rafter))) }
  }
}

// A patch has to save guests from the water, or send that to the gutter.
fn Game.tar_with_care(edit self) {
  for leak in @inn.roof.leaks() {
    var tarred = copy @inn
    tarred.roof.patch(leak.hole)
    (some(before), some(after)) = (survey.forecast(@inn), survey.forecast(tarred)) else return
    if after.accounts.refunds < before.accounts.refunds or after.roof.entry_for(leak.hole) is none {
      @order(:patch(leak.hole))
    }
  }
}

fn Game.improve(edit self) {
  if not @inn.roof.leaks().is_empty() { return }
  @order(:build(:west_wing))
  @order(:build(:east_wing))
  for booking in @inn.bookings() {
    if @inn.cash > 60 { @order(:furnish(booking.room)) }
  }
}
