import ./players
import ./valuation

pub fn in_edition(diary: Diary, edition: Int) -> Diary { Diary { ..diary, edition } }

test "buckets put off ruin, repairs prevent it, and new rooms pay for themselves" {
  seed = each(1, 2, 1871)
  [idler, bucketeer, mender, builder] = players.Habit.all.map(
    it => players.play(it, seed).replay().inn
  ) else panic("there are four habits")
  expect idler.ending() == :ruined and bucketeer.ending() == :ruined
  expect idler.turn < bucketeer.turn
  expect mender.ending() == :survived and builder.ending() == :survived
  expect valuation.of(mender).total() < valuation.of(builder).total()
}

test "buckets alone end in ruin, but surveys, buckets, careful tar and repairs together don't" {
  set_time_limit(120s)
  seed = each(1871, 3, 4, 5, 6, 7, 8, 9, 10, 11)
  expect players.play(:bucketeer, seed).replay().inn.ending() == :ruined
  careful = players.play_with_care(seed)
  expect careful.moves.any(move => move is :order(:patch(_)))
  expect careful.replay().inn.ending() == :survived
}

test "the books explain every pound, whatever is played" (diary: Diary) {
  game = diary.replay()
  expect game.inn.cash == 80 + game.books.sum(it => it.accounts.profit() - it.spent) - game.spent
}

test "undo stops at a night or an inspection" {
  barrier = each(Move.open_doors, Move.order(:inspect))

  // An inspection is refused until the first year's survey has run out.
  kept = List.filled(4, Move.open_doors) + [barrier]
  game = Diary(1871, moves: kept + [:order(:hire_porter)]).replay()
  undone = game.diary_undone() else panic("a porter can be taken back")
  expect undone.moves == kept and undone.replay().diary_undone() is none
}

test "a diary whose only order lapsed has nothing to undo" {
  expect Diary(0, moves: [:order(:build(:house))]).replay().diary_undone() is none
}

test "an inspection that lapsed showed nothing, so undo goes past it" {
  game = Diary(1, moves: [:order(:hire_porter), :order(:inspect)]).replay()
  expect game.diary_undone() is some(undone) and undone.moves.is_empty()
}

test "whatever has lapsed, undo goes back to the game before the last order that was done" (
  diary: Diary,
) {
  var game = Diary(diary.seed).replay()
  var expected: Game? = none
  for move in diary.moves {
    before = game
    if not game.play(move) { continue }
    expected = if move is :open_doors | :order(:inspect) { none } else { some(before) }
  }

  expect diary.replay().diary_undone().map(it => it.replay()) == expected
}

test "whatever has lapsed, the next move saves the same game with nothing left to lapse" (
  diary: Diary,
  move: Move,
) {
  var game = diary.replay()
  saved = game.diary_with(move)
  if game.play(move) { expect saved.replay() == game and saved.moves == game.moves }
}

// The first is from before there were editions, and ends in rot and ruin. The second is a whole
// decade by edition 1, and the third by edition 2, which ends with jobs still waiting. Between
// them, they have every kind of order.
const sample_save: Str = embed "sample_save.json"
const sample_decade: Str = embed "sample_decade.json"
const sample_waiting: Str = embed "sample_waiting.json"

fn outcome_of(save: Str) -> Text {
  diary = json.decode<Diary>(save)
  game = diary.replay()
  (kept, water) = (game.inn, game.inn.water)
  [
    "{diary.moves.size - game.moves.size} lapsed",
    "{kept.turn} seasons",
    "till {kept.cash}",
    "worth {valuation.of(kept).total()}",
    "rot {kept.timbers().sum(it => Int(kept.woodwork.rot_in(it)))}",
    "pints {water.caught()}/{water.soaked()}/{water.dried}/{water.drained}",
  ].join(", ")
}

// How each edition ends those that it had, from edition 1 on. Never change a row. If the test below
// fails, a rule has changed, so add one to `todays_edition`, and add its row.
const outcomes: List<List<Text>> = [
  [
    "17 lapsed, 22 seasons, till -135, worth -2196, rot 1307, pints 1438/184/1224/2126",
    "0 lapsed, 40 seasons, till 944, worth -1428, rot 919, pints 416/229/1326/5851",
  ],
  [
    "26 lapsed, 18 seasons, till -103, worth -1100, rot 1101, pints 1534/109/888/1115",
    "55 lapsed, 28 seasons, till -111, worth -822, rot 715, pints 526/220/1023/1029",
    "0 lapsed, 40 seasons, till 1035, worth 2645, rot 335, pints 1558/45/832/512",
  ],
  [
    "24 lapsed, 19 seasons, till -118, worth -1569, rot 1175, pints 1541/157/967/1257",
    "34 lapsed, 35 seasons, till -137, worth -2268, rot 1127, pints 566/200/1682/3225",
    "0 lapsed, 40 seasons, till 1038, worth 2648, rot 335, pints 1558/45/832/512",
  ],
]

test "no rule has changed without a new edition" {
  expect outcomes.size == todays_edition
  expect [sample_save, sample_decade, sample_waiting].map(save => outcome_of(save))
    == outcomes[todays_edition - 1]
}

test "a game that an earlier release saved goes as it did, until a guest is only damp" {
  diary = json.decode<Diary>(sample_save)
  var game = Diary(diary.seed).replay()
  refused = diary.moves.count(move => not game.play(move))

  // On the fifth night, Swan's two pints now cost £4, where they cost £7.
  expect game.books[..7].map(it => it.cash) == [111, 158, 192, 226, 251, 309, 335]

  // Its west heel then sags, and drips past its bucket. The refunds leave too little for repairs.
  expect (game.inn.turn, game.inn.cash, refused) == (19, -118, 24)
  expect diary.replay() == game
}
