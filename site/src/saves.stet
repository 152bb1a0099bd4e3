// The game that's saved in the browser.
//
// No save is replaced before the notice about it has been on screen. SaveNotice draws that in view,
// and the last three members of `saved_game` see to the ways in which it could still be missed.
import storage
import ./rules/game { Diary }

// What a player has to be told about their save, before a move replaces it.
pub type Notice = unreadable | replayed

// Everyone's first game has the same weather.
const first_game = Diary(1871)

// `on.interrupt` means that the player has to see the game afresh, with nothing picked or playing.
pub helper saved_game(on.interrupt) {
  // Only this area keeps the latest moves if the browser is killed.
  live slot = storage.slot("diary", first_game, area: :unsent, on.outside_change: on.interrupt())

  // Earlier releases saved the game here. It's only read, and only while there's no save at all.
  live older_slot = storage.slot("diary", first_game)

  live has_save = @slot.found is not none or @slot.is_unreadable
  live is_unreadable = if @has_save { @slot.is_unreadable } else { @older_slot.is_unreadable }
  pub live diary: Diary = if @has_save { @slot.value } else { @older_slot.value }

  pub live notice: Notice? = if @is_unreadable {
    :unreadable
  } else if @diary.was_played_by_other_rules() {
    :replayed
  } else {
    none
  }

  // This is the only way to save. A tab that was frozen may have missed another's moves, or a
  // notice, and then it only catches up, and returns false.
  pub fn write(next: Diary) -> ignorable Bool {
    seen = (@diary, @notice)
    @slot.read_again()
    @older_slot.read_again()
    if (@diary, @notice) != seen { return false }
    @slot.set(next)
    true
  }

  // Any dialog that asks before a write goes through this. If another tab brings a notice
  // meanwhile, that may be behind the dialog, and so a yes doesn't count.
  pub fn confirm(ask: fn() -> Bool) -> Bool {
    seen = @notice
    is_sure = await ask()
    is_sure and @notice == seen
  }

  // A notice isn't pinned to the screen while something is picked. `on.outside_change` isn't enough
  // here, since it misses a save that can't be read, and an earlier release's.
  task make_way_for_notice {
    restart on @notice

    if @notice is not none { on.interrupt() }
  }
}
