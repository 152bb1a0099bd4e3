// A whole game. It's kept as a diary of moves, from which all the rest is worked out again.
import json { Json }
import ./inn { Inn }
import ./night { Accounts, Night }
import ./works { Work }

pub type Move = order(Work) | open_doors

// `has_news` is true from when a night begins until its morning has been read.
pub data Diary { seed: Int, moves: List<Move> = [], has_news: Bool = false }
pub Diary is Json

// A night can't be taken back, and nor can what an inspection has shown.
pub fn Diary.can_undo(self) -> Bool { @moves.last() is some(:order(work)) and work != :inspect }

pub fn Diary.undo(edit self) {
  if @can_undo() { _ = @moves.pop() }
}

// A season's accounts, what was spent on works before its storm, and the cash after it.
pub data Entry { accounts: Accounts, works: Int, cash: Int }

pub data Game { inn: Inn, books: List<Entry> = [], last_night: Night? = none, spent: Int = 0 }

// Returns false, and does nothing, if the rules refuse the move.
pub fn Game.play(edit self, move: Move) -> Bool {
  claim result or identical(self, old self)

  // A night begins with the inn as it was left, in that season's weather, and the game goes on from
  // it.
  claim if move == :open_doors { result == (old @inn.ending() is none) }
  claim if move == :open_doors and result {
    @last_night is some(passed)
      and passed == night.pass(old @inn, old @inn.weather())
      and @inn == passed.after
  }

  // An order that isn't refused is done, and paid for.
  claim if move is :order(work) { result == (work.refusal(old @inn) is none) }
  claim if move is :order(work) and result {
    work.is_done(old @inn, @inn) and @inn.cash == old @inn.cash - work.price(old @inn)
  }

  // Between nights, nothing is added to the water account or taken off it.
  claim if move != :open_doors { @inn.water.entered == old @inn.water.entered }
  claim @inn.water.carries_on_from(old @inn.water)

  match move {
    :order(work) => {
      price = work.price(@inn)
      work.carry_out(edit @inn) catch _ { return false }
      @spent += price
    }
    :open_doors => {
      if @inn.ending() is not none { return false }
      passed = night.pass(@inn, @inn.weather())
      @inn = passed.after
      @books.push(Entry { accounts: passed.accounts, works: @spent, cash: @inn.cash })
      @spent = 0
      @last_night = passed
    }
  }

  true
}

pub fn Diary.replay(self) -> Game {
  var game = Game { inn: inn.inherit(@seed) }
  for move in @moves { _ = game.play(move) }
  game
}
