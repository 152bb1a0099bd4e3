// A whole game. It's kept as a diary of moves, from which all the rest is worked out again.
import json { Json }
import ./inn { Inn }
import ./jobs { Job }
import ./night { Accounts, Night }
import ./orders { Order }
import ./shift { Shift }

// Add one to this whenever a rule changes, as README.md says.
pub const todays_edition = 3

pub type Move = order(Order) | open_doors

pub type Diary {
  pub seed: Int,
  pub moves: List<Move> = [],
  // This is true from when a night begins until its morning has been read.
  pub readonly has_news: Bool = false,
  // That of the rules that it was played by, or 0 in a save from before there were editions. It's
  // private so that no other file can build a diary that gets that default by mistake.
  edition: Int = 0,
}

pub Diary is Json

// A diary of today's edition.
pub fn Diary.new(seed: Int, take moves: List<Move> = []) -> Diary {
  Diary { seed, moves, edition: todays_edition }
}

pub fn Diary.with_news_read(self) -> Diary { Diary { ..self, has_news: false } }

// After a rollback, those may be a later edition's.
pub fn Diary.was_played_by_other_rules(self) -> Bool {
  @edition != todays_edition and not @moves.is_empty()
}

// A season's accounts, what was spent on orders before its storm, and the cash after it.
pub data Entry { accounts: Accounts, spent: Int, cash: Int }

// A season's night, and the men's shift that followed it.
pub data PlayedSeason { night: Night, shift: Shift }

// `moves` has only those that were really done.
pub data Game {
  inn: Inn,
  moves: List<Move> = [],
  books: List<Entry> = [],
  last_season: PlayedSeason? = none,
  spent: Int = 0,
}

spec fn Game.has_just_finished(self, job: Job) -> Bool {
  @last_season is some(last) and last.shift.finished.has(job)
}

// Whether the thing that this job would see to is any better than it was.
spec fn is_improved(job: Job, before: Inn, after: Inn) -> Bool {
  match job {
    :slates(slate) => after.roof.wear_of(slate) < before.roof.wear_of(slate)
    :timber(timber) => after.woodwork.rot_in(timber) < before.woodwork.rot_in(timber)
    :wing(part) => after.parts.has(part) and not before.parts.has(part)
  }
}

// Returns false, and does nothing, if the rules refuse the move.
pub fn Game.play(edit self, move: Move) -> Bool {
  claim result or identical(self, old self)
  claim if result { @moves == old @moves + [move] }

  // A night begins with the inn as it was left, in that season's weather, and the men work on what
  // it leaves. The game goes on from there.
  claim if move == :open_doors { result == (old @inn.ending() is none) }
  claim if move == :open_doors and result {
    @last_season is some(last)
      and last.night == night.pass(old @inn, old @inn.weather())
      and last.shift == shift.do_jobs(last.night.after, last.night.weather.gale)
      and @inn == last.shift.after
  }

  // Each night adds one line to the books, whose refunds are the sum of those on its receipts. No
  // line changes once it's written.
  claim if move == :open_doors and result {
    @last_season is some(last)
      and @books.last() is some(line)
      and @books == old @books + [line]
      and line.accounts.refunds == last.night.receipts.sum(receipt => receipt.refund)
  }

  claim if move != :open_doors { @books == old @books }

  // An order that isn't refused is carried out, and paid for.
  claim if move is :order(order) { result == (order.refusal(old @inn) is none) }
  claim if move is :order(order) and result {
    order.has_taken_effect(old @inn, @inn) and @inn.cash == old @inn.cash - order.price(old @inn)
  }

  // Whatever is played, a job that was paid for is either finished or still waiting, and not both.
  spec is_night = move == :open_doors and result
  claim every booked in old @inn.lists.waiting {
    if is_night and @has_just_finished(booked.job) {
      not @inn.lists.has(booked.job)
    } else {
      @inn.lists.waiting.has(booked)
    }
  }

  // Nothing gets better but by a job that was paid for, and has now been finished.
  claim every job: Job {
    if is_improved(job, old @inn, @inn) {
      is_night and @has_just_finished(job) and old @inn.lists.has(job)
    }
  }

  // Between nights, nothing is added to the water account or taken off it.
  claim if move != :open_doors { @inn.water.entered == old @inn.water.entered }
  claim @inn.water.carries_on_from(old @inn.water)

  match move {
    :order(order) => {
      price = order.price(@inn)
      order.carry_out(edit @inn) catch _ { return false }
      @spent += price
    }
    :open_doors => {
      if @inn.ending() is not none { return false }
      passed = night.pass(@inn, @inn.weather())
      worked = shift.do_jobs(passed.after, passed.weather.gale)
      @inn = worked.after
      @books.push(Entry { accounts: passed.accounts, spent: @spent, cash: @inn.cash })
      @spent = 0
      @last_season = PlayedSeason { night: passed, shift: worked }
    }
  }

  @moves.push(move)
  true
}

// This goes by today's rules, and a move that they refuse lapses.
pub fn Diary.replay(self) -> Game {
  var game = Game { inn: inn.inherit(@seed) }
  for move in @moves { _ = game.play(move) }
  game
}

// The diary to save for one more move. Any that had lapsed are gone from it.
pub fn Game.diary_with(self, move: Move) -> Diary {
  Diary { ..Diary(@inn.seed, moves: @moves + [move]), has_news: move == :open_doors }
}

// The diary to save for Undo. A night can't be taken back, and nor can what an inspection has
// shown.
pub fn Game.diary_undone(self) -> Diary? {
  if @moves.last() is none | some(:open_doors) | some(:order(:inspect)) { return none }
  Diary(@inn.seed, moves: @moves[..@moves.size - 1])
}
