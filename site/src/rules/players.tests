// Innkeepers with simple habits, who play whole games to show that its choices matter.
import ./frame { Part }
import ./game { Diary, Game }
import ./inn
import ./night
import ./orders { Order }
import ./roof { Slate }
import ./survey

// Each does all that the one before does, and more.
pub type Habit = idler | bucketeer | mender | builder

type Player { game: Game, diary: Diary }

fn Player.order(edit self, order: Order) {
  if @game.play(:order(order)) { @diary.moves.push(:order(order)) }
}

pub fn play(habit: Habit, seed: Int, seasons: Int = 40) -> Diary {
  var player = Player { game: Diary(seed).replay(), diary: Diary(seed) }
  while player.game.inn.ending() is none and player.game.inn.turn < seasons {
    if habit != :idler { player.set_buckets() }
    if habit is :mender | :builder { player.mend() }
    if habit == :builder { player.improve() }
    if habit != :idler { player.choose_porters() }
    player.open_doors()
  }

  player.diary
}

// A mender who always keeps a survey, tars what has to wait, and puts sagging rafters first.
pub fn play_with_care(seed: Int) -> Diary {
  var player = Player { game: Diary(seed).replay(), diary: Diary(seed) }
  while player.game.inn.ending() is none {
    player.order(:inspect)
    player.set_buckets()
    player.mend()
    player.hurry_rafters()
    player.tar_with_care()
    player.set_buckets()
    player.choose_porters()
    player.open_doors()
  }

  player.diary
}

// Late games that have, between them, all the kinds of leak that the test below lists.
pub fn bodged_games() -> List<Diary> { [build_then_bodge(19, 38), build_then_bodge(31, 35)] }

// If a change to the rules fails this, choose other seeds above.
test "the bodged games have leaking wings, sags, and water and patches that reach the gutter" {
  nights = bodged_games().filter_map(diary => survey.forecast(diary.replay().inn))
  streams = nights.flat_map(it => it.storm.streams)
  for part in Part.all { expect streams.any(it => it.leak.entry.rafter.part == part) }
  expect streams.any(it => it.route.outlet == :gutter)
  expect streams.any(it => it.route.last().outlet(false) != it.route.outlet)
  expect streams.any(it => it.leak.entry != it.leak.hole)
  expect nights.any(
    it => Slate.all.any(slate => it.roof.is_patched(slate) and it.roof.entry_for(slate) is none)
  )
}

// A builder who loses heart after six years, and from then on only sets buckets and tars holes.
fn build_then_bodge(seed: Int, seasons: Int) -> Diary {
  diary = play(:builder, seed, seasons: 24)
  var player = Player { game: diary.replay(), diary }
  while player.game.inn.ending() is none and player.game.inn.turn < seasons {
    player.open_doors()
    player.order(:inspect)
    for slate in player.game.inn.slates() {
      if not player.game.inn.roof.is_patched(slate) { player.order(:patch(slate)) }
    }

    player.set_buckets()
  }

  player.diary
}

fn Player.open_doors(edit self) {
  if @game.play(:open_doors) { @diary.moves.push(:open_doors) }
}

fn Player.set_buckets(edit self) {
  for stream in night.pass(@game.inn, @game.inn.weather()).storm.streams {
    if stream.route.outlet is :drip(spot) { @order(:place_bucket(spot)) }
  }
}

fn Player.choose_porters(edit self) {
  costs = List.filled_by(inn.most_porters + 1, porters => {
    accounts =
      night.pass(inn.Inn { ..@game.inn, porters }, @game.inn.weather().at_its_worst()).accounts
    accounts.wages + accounts.refunds
  })

  best = costs.find(costs.min() else 0) else 0
  while @game.inn.porters < best { @order(:hire_porter) }
  while @game.inn.porters > best { @order(:dismiss_porter) }
}

fn Player.mend(edit self) {
  for leak in @game.inn.roof.leaks().sorted_by(leak => -Int(leak.size)) {
    if @game.inn.woodwork.sags(leak.hole.rafter) { @order(:replace(leak.hole.rafter)) }
    @order(:reslate(leak.hole))
  }

  if @game.inn.turn % 8 == 7 { @order(:inspect) }
  for timber in @game.inn.timbers() {
    if @game.inn.known_rot(timber) is some(30..) and @game.inn.roof.leaks().size < 3 {
      @order(:replace(timber))
    }
  }
}

fn Player.hurry_rafters(edit self) {
  for leak in @game.inn.roof.leaks() {
    if @game.inn.woodwork.sags(leak.hole.rafter) { @order(:do_next(:timber(leak.hole.rafter))) }
  }
}

// A patch has to save guests from the water, or send that to the gutter.
fn Player.tar_with_care(edit self) {
  for leak in @game.inn.roof.leaks() {
    var tarred = copy @game.inn
    tarred.roof.patch(leak.hole)
    (some(before), some(after)) = (survey.forecast(@game.inn), survey.forecast(tarred)) else return
    if after.accounts.refunds < before.accounts.refunds or after.roof.entry_for(leak.hole) is none {
      @order(:patch(leak.hole))
    }
  }
}

fn Player.improve(edit self) {
  if not @game.inn.roof.leaks().is_empty() { return }
  @order(:build(:west_wing))
  @order(:build(:east_wing))
  for booking in @game.inn.bookings() {
    if @game.inn.cash > 60 { @order(:furnish(booking.room)) }
  }
}
