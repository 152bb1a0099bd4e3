// The page's state: the saved diary, and how much of its latest night has been watched.
import storage
import ./rules/game { Diary, Game, Move }
import ./rules/night
import ./rules/scene { Scene, at_dawn, at_hour, by_day }
import ./rules/weather

const hour_on_screen = 700ms

pub type Phase = planning | storm(hour: Int) | morning

pub var phase = Phase.planning

// Everyone's first game has the same weather.
live diary = storage.slot("diary", Diary { seed: 1871 }, on.outside_change: start_day())

pub live game: Game = @diary.value.replay()
pub live forecast = night.forecast(@game.inn)

pub live scene: Scene = match (@phase, @game.last_night) {
  (:storm(hour), some(last)) => at_hour(last, hour)
  (:morning, some(last)) => at_dawn(last)
  else => by_day(@game.inn, @forecast)
}

fn write_down(move: Move) { @diary.change(it => it.moves.push(move)) }

// The night is saved before it's shown, so reloading can't take back a bad one.
action open_doors() {
  skip if running

  if @phase != :planning or @game.inn.ending() is not none { return }
  write_down(:open_doors)
  for hour in 0..weather.hours_a_night {
    @phase = :storm(hour)
    await sleep(hour_on_screen)
  }

  @phase = :morning
}

fn start_day() {
  open_doors.stop()
  @phase = :planning
}

pub fn move_on() {
  match @phase {
    :planning => open_doors()
    :storm(_) => {
      open_doors.stop()
      @phase = :morning
    }
    :morning => start_day()
  }
}
