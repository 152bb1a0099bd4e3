// Innkeepers with simple habits, who play whole games to show that its choices matter.
import ./game { Diary, Game }
import ./inn
import ./night
import ./works { Work }

// Each does all that the one before does, and more.
pub type Habit = idler | bucketeer | mender | builder

type Player { game: Game, diary: Diary }

fn Player.order(edit self, work: Work) {
  if @game.play(:order(work)) { @diary.moves.push(:order(work)) }
}

pub fn play(habit: Habit, seed: Int, seasons: Int = 40) -> Diary {
  var player = Player { game: Diary { seed }.replay(), diary: Diary { seed } }
  while player.game.inn.ending() is none and player.game.inn.turn < seasons {
    if habit != :idler { player.set_buckets() }
    if habit is :mender | :builder { player.mend() }
    if habit == :builder { player.improve() }
    if habit != :idler { player.choose_porters() }
    _ = player.game.play(:open_doors)
    player.diary.moves.push(:open_doors)
  }

  player.diary
}

fn Player.set_buckets(edit self) {
  for stream in night.pass(@game.inn, @game.inn.weather()).storm.streams {
    if stream.route.outlet is :drip(spot) { @order(:place_bucket(spot)) }
  }
}

fn Player.choose_porters(edit self) {
  costs = List.filled_by(inn.most_porters + 1, porters => {
    accounts =
      night.pass(inn.Inn { ..@game.inn, porters }, @game.inn.weather().at_its_worst()).accounts
    accounts.wages + accounts.refunds
  })

  best = costs.find(costs.min() else 0) else 0
  while @game.inn.porters < best { @order(:hire_porter) }
  while @game.inn.porters > best { @order(:dismiss_porter) }
}

fn Player.mend(edit self) {
  for leak in @game.inn.roof.leaks().sorted_by(leak => -Int(leak.size)) {
    if @game.inn.woodwork.sags(leak.hole.rafter) { @order(:replace(leak.hole.rafter)) }
    @order(:reslate(leak.hole))
  }

  if @game.inn.turn % 8 == 7 { @order(:inspect) }
  for timber in @game.inn.timbers() {
    if @game.inn.known_rot(timber) is some(30..) and @game.inn.roof.leaks().size < 3 {
      @order(:replace(timber))
    }
  }
}

fn Player.improve(edit self) {
  if not @game.inn.roof.leaks().is_empty() { return }
  @order(:build(:west_wing))
  @order(:build(:east_wing))
  for booking in @game.inn.bookings() {
    if @game.inn.cash > 60 { @order(:furnish(booking.room)) }
  }
}
