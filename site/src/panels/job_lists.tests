import test_tabs { BrowserTab, css, open_tab }
import ../rules/game { Diary, Move }
import ../rules/players
import ../visit { give_order, listed_for, next_day, resume, till }

with test_tabs

fn held_up(tab: BrowserTab) -> List<Text> { tab.texts(css("li:has(.held) :is(.job, .held)")) }

fn expect_day(tab: BrowserTab, cash: Str, slates: [Text]) {
  for _ in 0..2 {
    expect till(tab) == cash and listed_for(tab, :slater) == slates
    tab.reload()
  }
}

test "Do this next reorders a list for nothing, Undo takes that back, and a reload changes nothing" {
  set_time_limit(120s)
  (west, east) = ("West slates 1 £35", "East slates 1 £35")
  tab = open_tab("/")
  for slates in ["West slates 1", "East slates 1"] { give_order(tab, slates, "Lay new slates £35") }
  expect_day(tab, "£10", [west, east])
  expect tab.count(css(".job-list button")) == 1
  tab.click("Do this next: East slates 1")
  expect_day(tab, "£10", [east, west])
  tab.click("Undo")
  expect_day(tab, "£10", [west, east])
  tab.click("Do this next: East slates 1")
  next_day(tab)
  expect_day(tab, "£31", [west])
  expect tab.count(css("#slates-east_1 .is-tight, #slates-west_1 .is-broken")) == 2
  next_day(tab)
  expect_day(tab, "£62", [])
  expect tab.count(css("#slates-west_1 .is-tight")) == 1
}

test "Undo takes back a booking, and gives back its price" {
  tab = open_tab("/")
  give_order(tab, "West knee", "Replace the timber £42")
  expect listed_for(tab, :carpenter) == ["West knee £42"] and listed_for(tab, :slater).is_empty()
  tab.click("Undo")
  expect till(tab) == "£80"
    and tab.texts(css(".job-list small")) == ["Nothing booked", "Nothing booked"]
}

test "the desk says which slates tonight's gale holds up" {
  tab = resume(players.play(:idler, 1871, seasons: 2))
  for slates in ["West slates 1", "East slates 1"] { give_order(tab, slates, "Lay new slates £35") }
  expect held_up(tab) == ["West slates 1 £35", "Held up tonight by the west gale."]
}

test "a sagging rafter holds up its slates, unless it's the carpenter's first job" {
  var diary = players.play(:bucketeer, 1871, seasons: 6)
  diary.moves += [
    Move.order(:replace(:west_knee)), :order(:replace(:west_5)), :order(:reslate(:west_5)),
  ]
  tab = resume(diary)
  expect held_up(tab) == ["West slates 5 £49", "Held up tonight by a sagging rafter."]
  tab.click("Do this next: West rafter 5")
  expect held_up(tab).is_empty()
}

fn two_booked() -> BrowserTab {
  resume(Diary(1871, moves: [:order(:reslate(:west_1)), :order(:reslate(:east_1))]))
}

test "Do this next works by keyboard, and the focus stays in its list" {
  tab = two_booked()
  tab.press_in("Do this next: East slates 1", "enter")
  expect listed_for(tab, :slater)[0] == "East slates 1 £35" and tab.is_focused(css(".for-slater"))
  tab.press("tab")
  expect tab.is_focused("Do this next: West slates 1")
}

test "a job can be booked by keyboard, and the focus stays on what was picked" {
  tab = open_tab("/")
  tab.press_in("West slates 1", "enter")
  tab.press_in("Lay new slates £35", "enter")
  expect listed_for(tab, :slater) == ["West slates 1 £35"] and tab.is_focused(css(".closer-look"))
}

test "a double click on Do this next doesn't swap the jobs back" {
  tab = two_booked()
  tab.double_click("Do this next: East slates 1")
  expect listed_for(tab, :slater) == ["East slates 1 £35", "West slates 1 £35"]
}
