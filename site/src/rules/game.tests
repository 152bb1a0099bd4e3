import ./players
import ./valuation

test "buckets put off ruin, repairs prevent it, and new rooms pay for themselves" {
  seed = each(1, 2, 1871)
  [idler, bucketeer, mender, builder] = players.Habit.all.map(
    it => players.play(it, seed).replay().inn
  ) else panic("there are four habits")
  expect idler.ending() == :ruined and bucketeer.ending() == :ruined
  expect idler.turn < bucketeer.turn
  expect mender.ending() == :survived and builder.ending() == :survived
  expect valuation.of(mender).total() < valuation.of(builder).total()
}

test "the books explain every pound, whatever is played" (diary: Diary) {
  game = diary.replay()
  expect game.inn.cash == 80 + game.books.sum(it => it.accounts.profit() - it.works) - game.spent
}

test "undo stops at a night or an inspection" {
  barrier = each(Move.open_doors, Move.order(:inspect))
  var diary = Diary { seed: 1, moves: [barrier, :order(:hire_porter)] }
  for _ in 0..2 { diary.undo() }
  expect diary.moves == [barrier]
}

test "whatever has lapsed, undo goes back to the game before the last order that was done" (
  diary: Diary,
) {
  var game = Diary { seed: diary.seed }.replay()
  var expected: Game? = none
  for move in diary.moves {
    before = game
    if not game.play(move) { continue }
    expected = if move is :open_doors | :order(:inspect) { none } else { some(before) }
  }

  var undone = diary
  undone.undo()
  expect diary.can_undo() == (expected is not none) and undone.replay() == (expected else game)
}

const sample_save: Str = embed "sample_save.json"

// A save is replayed by today's rules. If a change fails this, it rewrites players' games too.
test "a game that an earlier release saved goes as it did, until its west heel sags" {
  diary = json.decode<Diary>(sample_save)
  var game = Diary { seed: diary.seed }.replay()
  refused = diary.moves.count(move => not game.play(move))
  expect game.books[..7].map(it => it.cash) == [111, 158, 192, 226, 248, 306, 326]

  // Its bucket is then under the heel's top, and the refunds leave too little for the repairs.
  expect (game.inn.turn, game.inn.cash, refused) == (22, -135, 17)
  expect diary.replay() == game
}
