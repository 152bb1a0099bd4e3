// The page's state: the saved diary, and how much of its latest night has been watched.
import storage
import ./rules/frame { Part, Spot, Timber }
import ./rules/game { Diary, Entry, Game, Move }
import ./rules/inn { Inn }
import ./rules/night
import ./rules/roof { Slate }
import ./rules/rooms { Room }
import ./rules/scene { Scene, at_dawn, at_hour, at_the_end, by_day }
import ./rules/weather
import ./rules/works { Work }

const hour_on_screen = 700ms

pub type Phase = planning | storm(hour: Int) | morning

// Something in the cutaway that can be picked, to see it on the desk.
pub type Thing = slates(Slate) | timber(Timber) | room(Room) | spot(Spot) | plot(Part)

// What a player has to be told about their save, before a move replaces it.
pub type Warning = unreadable | replayed

var storm_hour: Int? = none
pub var picked: Thing? = none

// Everyone's first game has the same weather.
const first_game = Diary(1871)

// Only this area keeps the latest moves if the browser is killed.
live new_diary = storage.slot("diary", first_game, area: :unsent, on.outside_change: clear_desk())

// Earlier releases saved the game here. It's only read, and only while there's no newer save.
live old_diary = storage.slot("diary", first_game)

live has_save = @new_diary.found is not none or @new_diary.is_unreadable
live diary: Diary = if @has_save { @new_diary.value } else { @old_diary.value }
live is_unreadable = if @has_save { @new_diary.is_unreadable } else { @old_diary.is_unreadable }

pub live save_warning: Warning? = if @is_unreadable {
  :unreadable
} else if @diary.was_played_by_other_rules() {
  :replayed
} else {
  none
}

pub live phase: Phase = match @storm_hour {
  some(hour) => :storm(hour)
  none => if @diary.has_news { :morning } else { :planning }
}

pub live game: Game = @diary.replay()
pub live lapsed_moves = @diary.moves.size - @game.moves.size
pub live is_over = @game.inn.ending() is not none
pub live takes_orders = @phase == :planning and not @is_over
pub live can_undo = @phase == :planning and @game.diary_undone() is not none
pub live forecast = night.forecast(@game.inn)

pub live scene: Scene = match (@phase, @game.last_night) {
  (:storm(hour), some(last)) => at_hour(last, hour)
  (:morning, some(last)) => at_dawn(last)
  else => if @is_over { at_the_end(@game.inn) } else { by_day(@game.inn, @forecast) }
}

// The till and the water aren't counted until the morning, so that they don't give the night away.
pub live counted: Inn = if @phase is :storm(_) { @scene.inn } else { @game.inn }

// A night is left out of the books until the morning, so that they don't give it away.
pub live books: List<Entry> = if @phase is :storm(_) {
  @game.books[..@scene.inn.turn]
} else {
  @game.books
}

// Every change to the diary goes through this. A tab that was frozen may have missed another's
// moves, and then it only catches up, and returns false.
fn save(next: Diary) -> ignorable Bool {
  seen = (@diary, @save_warning)
  @new_diary.read_again()
  @old_diary.read_again()
  if (@diary, @save_warning) != seen { return false }
  @new_diary.set(next)
  true
}

fn write_down(move: Move) -> ignorable Bool { save(@game.diary_with(move)) }

pub fn order(work: Work) {
  if @takes_orders and work.refusal(@game.inn) is none { write_down(:order(work)) }
}

pub fn undo() {
  if @game.diary_undone() is some(earlier) { save(earlier) }
}

// Setting out buckets is so common that picking a bare spot does it at once.
pub fn pick(thing: Thing) {
  if not @takes_orders { return }
  if thing is :spot(spot) and Work.place_bucket(spot).refusal(@game.inn) is none {
    return order(:place_bucket(spot))
  }

  @picked = thing
}

pub fn put_down() { @picked = none }

// The night is saved before it's shown, so reloading can't take back a bad one.
action open_doors() {
  skip if running

  put_down()
  if not write_down(:open_doors) { return }
  for hour in 0..weather.hours_a_night {
    @storm_hour = hour
    await sleep(hour_on_screen)
  }

  @storm_hour = none
}

fn skip_storm() {
  open_doors.stop()
  @storm_hour = none
}

fn clear_desk() {
  skip_storm()
  put_down()
}

// `on.outside_change` misses a save that can't be read, and an earlier release's.
task make_way_for_notice {
  restart on @save_warning

  if @save_warning is not none { clear_desk() }
}

pub fn start_again() {
  clear_desk()
  save(Diary(Random.below(1_000_000)))
}

pub fn move_on() {
  match @phase {
    :planning => if not @is_over { open_doors() }
    :storm(_) => skip_storm()
    :morning => save(@diary.with_news_read())
  }
}
