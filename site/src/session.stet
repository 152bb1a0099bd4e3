// The game as it's being played: the time of day, what's picked, and the moves that the page makes.
import ./rules/frame { Part, Spot, Timber }
import ./rules/game { Diary, Entry, Game, Move }
import ./rules/inn { Inn }
import ./rules/orders { Order }
import ./rules/roof { Slate }
import ./rules/rooms { Room }
import ./rules/scene { Scene, at_dawn, at_hour, at_the_end, by_day }
import ./rules/survey
import ./rules/weather
import ./saves

const hour_on_screen = 700ms

pub type Phase = planning | storm(hour: Int) | morning

// Something in the cutaway that can be picked, to see it on the desk.
pub type Thing = slates(Slate) | timber(Timber) | room(Room) | spot(Spot) | plot(Part)

var storm_hour: Int? = none
pub var picked: Thing? = none

pub live save = saves.saved_game(on.interrupt: clear_desk())

pub live phase: Phase = match @storm_hour {
  some(hour) => :storm(hour)
  none => if @save.diary.has_news { :morning } else { :planning }
}

pub live game: Game = @save.diary.replay()
pub live lapsed_moves = @save.diary.moves.size - @game.moves.size
pub live is_over = @game.inn.ending() is not none
pub live takes_orders = @phase == :planning and not @is_over
pub live can_undo = @phase == :planning and @game.diary_undone() is not none
pub live forecast = survey.forecast(@game.inn)

pub live scene: Scene = match (@phase, @game.last_season) {
  (:storm(hour), some(last)) => at_hour(last.night, hour)
  (:morning, some(last)) => at_dawn(last.night)
  else => if @is_over { at_the_end(@game.inn) } else { by_day(@game.inn, @forecast) }
}

// The till and the water aren't counted until the morning, so that they don't give the night away.
pub live counted: Inn = if @phase is :storm(_) { @scene.inn } else { @game.inn }

// A night is left out of the books until the morning, so that they don't give it away.
pub live books: List<Entry> = if @phase is :storm(_) {
  @game.books[..@scene.inn.turn]
} else {
  @game.books
}

fn write_down(move: Move) -> ignorable Bool { @save.write(@game.diary_with(move)) }

pub fn give_order(order: Order) {
  if @takes_orders and order.refusal(@game.inn) is none { write_down(:order(order)) }
}

pub fn undo() {
  if @game.diary_undone() is some(earlier) { @save.write(earlier) }
}

// Setting out buckets is so common that picking a bare spot does it at once.
pub fn pick(thing: Thing) {
  if not @takes_orders { return }
  if thing is :spot(spot) and Order.place_bucket(spot).refusal(@game.inn) is none {
    return give_order(:place_bucket(spot))
  }

  @picked = thing
}

pub fn put_down() { @picked = none }

// The night is saved before it's shown, so reloading can't take back a bad one.
action open_doors() {
  skip if running

  put_down()
  if not write_down(:open_doors) { return }
  for hour in 0..weather.hours_a_night {
    @storm_hour = hour
    await sleep(hour_on_screen)
  }

  @storm_hour = none
}

fn skip_storm() {
  open_doors.stop()
  @storm_hour = none
}

fn clear_desk() {
  skip_storm()
  put_down()
}

pub fn start_again() {
  clear_desk()
  @save.write(Diary(Random.below(1_000_000)))
}

pub fn move_on() {
  match @phase {
    :planning => if not @is_over { open_doors() }
    :storm(_) => skip_storm()
    :morning => @save.write(@save.diary.with_news_read())
  }
}
