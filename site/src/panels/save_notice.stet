// The notice that the save couldn't be read, or was played by other rules.
import ../session

// A reload or another tab can bring this to a page that's scrolled, so it's pinned to the screen.
// A player who has since picked something has had it in view, and a short screen needs the room.
pub view SaveNotice() {
  is_pinned = session.picked is none

  if session.save.notice == :unreadable {
    <p class="save-notice alert danger" class.pinned={is_pinned} role="alert">
      "Your saved game couldn't be read. This new one will replace it when you make a move."
    </p>
  } else if session.save.notice == :replayed {
    <p class="save-notice replayed alert warning" class.pinned={is_pinned} role="status">
      "The rules have changed, and your game has been replayed by the new ones."
      if session.lapsed_moves > 0 { " {session.lapsed_moves.with_noun("move", "moves")} lapsed." }
    </p>
  }
}
