import test_tabs { css, open_tab }
import ../rules/players
import ../visit { figures, give_order, open_save, resume, skip_night, till }

with test_tabs

test "an innkeeper who does nothing is warned, then ruined, and can begin again" {
  tab = resume(players.play(:idler, 1871, seasons: 12))
  expect tab.is_visible("You're in debt. The bank takes the inn if you owe more than £100.")
  skip_night(tab)
  tab.click("Close the books")
  expect tab.is_visible("The bank takes the keys") and tab.count(css(".guest, .rainbow")) == 0
  tab.click("Inherit it again")
  expect figures(tab) == ["Spring 1871", "£80", "40 of 100"]
}

test "the fortieth night ends in a valuation" {
  diary = players.play(:builder, 1871, seasons: 39)
  tab = resume(diary)
  skip_night(tab)
  tab.click("Close the books")
  expect figures(tab)[0] == "Winter 1880"
  expect tab.is_visible("A Fine Old Inn") and tab.count(css(".rainbow")) == 1

  var ended = diary.replay()
  expect ended.play(:open_doors)
  (cash, repairs) = (ended.inn.cash, valuation.of(ended.inn).repairs)

  // Sixteen refurnished bedrooms let for £225, and the inn's reputation is 100.
  expect tab.texts(css(".sums dd"))
    == [cash, 1575, 300, -repairs, cash + 1875 - repairs].map(pounds)
}

test "the men work after the fortieth night, and a job that still waits is valued at its cost" {
  diary = players.play(:mender, 1871, seasons: 39)
  today = diary.replay().inn
  expect today.lists.waiting.is_empty() and today.cash > 500 and today.parts == [:house]
  tab = resume(diary)
  tab.click("Inspect the roof £20")
  give_order(tab, "East strut", css(".closer-look .order button"))
  give_order(tab, "East wing", "Build the wing £180")
  skip_night(tab)
  expect tab.texts(css(".work")) == ["The carpenter finished East strut."]
  tab.click("Close the books")
  expect tab.texts(css(".sums dt")) == [
    "In the till",
    "12 bedrooms",
    "Its good name",
    "Work that's paid for",
    "Holes and rot",
    "The inn is worth",
  ]
  sums = tab.texts(css(".sums dd"))
    .filter_map(it => it.replace("−", "-").replace("£", "").replace(",", "").to_int())
  expect sums[3] == 180 and sums[..5].sum() == sums[5]
}

const sample_waiting: Str = embed "../rules/sample_waiting.json"

test "the verdict on a saved decade gives each part of its worth, and the next rank up" {
  tab = open_save(sample_waiting)
  expect tab.texts(css(".verdict h2")) == ["A Fine Old Inn"]
  expect tab.texts(css(".sums :is(dt, dd)")) == [
    "In the till", "£1,038",
    "16 bedrooms", "£1,491",
    "Its good name", "£300",
    "Work that's paid for", "£173",
    "Holes and rot", "−£354",
    "The inn is worth", "£2,648",
  ]
  expect tab.is_visible("At £4,000 it would have been “The Pride of the County”.")
}

test "the last words add up the whole game" {
  var diary = players.play(:idler, 1871)
  diary.moves.insert(0, :order(:place_bucket(12)))
  books = diary.replay().books
  (rent, refunds) = (books.sum(it => it.accounts.rent), books.sum(it => it.accounts.refunds))
  expect resume(diary).texts(css(".totals"))
    == ["You took £{rent} in rent, gave £{refunds} of it back, and spent £3 on the inn."]
}

test "starting again asks first" {
  tab = open_tab("/")
  skip_night(tab)
  tab.click("New game")
  tab.click("Keep playing")
  expect till(tab) == "£101"
  tab.click("New game")
  tab.click("Start again")
  expect till(tab) == "£80" and tab.is_visible("Open for the night")
}
