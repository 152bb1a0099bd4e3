import test_tabs { BrowserTab, css, open_tab }
import ../rules/game { Diary, Move }
import ../rules/players
import ../rules/rooms { Room }
import ../visit { book, listed_for, refurnish, resume, skip_night, till }

with test_tabs

test "the morning says that Swan's furniture is ruined, but not damp Perch's or any plain room's" {
  tab = open_tab("/")
  for room in ["Swan", "Perch"] { refurnish(tab, room) }
  skip_night(tab)
  expect tab.texts(css(".sums dd"))[..2] == ["£100", "−£43"] and till(tab) == "£27"
  expect tab.texts(css(".bedroom:has(.refund) :is(.name, .notice)"))
    == ["Swan", "£17 refund", "Otter", "£10 refund", "Coot", "£8 refund", "Perch", "£8 refund"]
  expect tab.texts(css(".ruined")) == ["The fine furniture in Swan is ruined."]

  // The next night soaks both, but Swan has nothing left to lose.
  tab.click("On to summer")
  skip_night(tab)
  expect tab.texts(css(".receipts b"))[..2] == ["£13 back of", "£11 back of"]
  expect tab.texts(css(".ruined")) == ["The fine furniture in Perch is ruined."]
}

test "furniture that's ruined in a shut room is in the news too, even after a reload" {
  tab = open_tab("/")
  refurnish(tab, "Swan")
  tab.click("Shut the room")
  skip_night(tab)
  expect tab.has_text(css(".receipts"), "Heron") and not tab.has_text(css(".receipts"), "Swan")
  expect tab.texts(css(".ruined")) == ["The fine furniture in Swan is ruined."]
  tab.reload()
  expect tab.texts(css(".ruined")) == ["The fine furniture in Swan is ruined."]
}

// The next night leaves Heron dry. It soaks Toad, shut or empty, and the guests in Otter and Swan.
const openings: List<List<Move>> = [
  [:order(:furnish(:heron))],
  [:order(:furnish(:heron)), :order(:furnish(:toad)), :order(:shut(:toad))],
  [:open_doors, :open_doors, :order(:furnish(:toad))],
  [:order(:furnish(:otter)), :order(:furnish(:swan))],
]

test "the morning names just the rooms whose fine furniture is gone the next day" {
  set_time_limit(180s)
  diaries = openings.map(moves => Diary { seed: 1871, moves }) + players.bodged_games()
  tab = resume(diaries[each(0..diaries.size)])
  furnished = css(".furnished .name")
  before = tab.texts(furnished)
  skip_night(tab)
  report = tab.texts(css(".ruined"))
  tab.press("n")
  after = tab.texts(furnished)
  lost = before.filter(room => not after.has(room))
  expect report.is_empty() == lost.is_empty()
  expect Room.all.map(it => "{it.label}").filter(room => report.any(it => it.contains(room)))
    == lost
}

fn work_news(tab: BrowserTab) -> List<Text> { tab.texts(css(".work")) }

test "booked slates leak for a night, and are still drawn broken in the morning that they're done" {
  tab = open_tab("/")
  book(tab, "West slates 1", "Lay new slates £35")
  skip_night(tab)
  for _ in 0..2 {
    expect tab.texts(css(".bedroom:has(.refund) .name")) == ["Swan", "Otter", "Coot"]
    expect tab.texts(css(".sums dd"))[1] == "−£31" and till(tab) == "£66"
    expect work_news(tab) == ["The slater finished West slates 1."]
    expect (tab.count(css("#slates-west_1 .is-broken")), tab.count(css(".course"))) == (1, 4)
    tab.reload()
  }

  tab.click("On to summer")
  expect tab.count(css("#slates-west_1 .is-tight")) == 1 and listed_for(tab, :slater).is_empty()
  expect tab.count(css(".course")) == 3
  for start in ["M245 237V", "M595 53V", "M805 191V"] {
    expect tab.count(css(".course[d^='{start}']")) == 1
  }

  skip_night(tab)
  expect work_news(tab).is_empty()
}

test "a replaced timber still sags in the morning's picture, but its water counts as dried" {
  tab = open_tab("/")
  book(tab, "West knee", "Replace the timber £42")
  skip_night(tab)
  expect work_news(tab) == ["The carpenter finished West knee."]
  expect tab.count(css("#timber-west_knee .sagging")) == 1
  expect tab.texts(css(".gauge li")) == ["0 caught", "118 soaked up", "8 dried", "0 drained away"]
}

test "the slater passes over the side that faced the gale, and comes back to it" {
  tab = resume(players.play(:idler, 1871, seasons: 2))
  for slates in ["West slates 1", "East slates 1"] { book(tab, slates, "Lay new slates £35") }
  tab.click("Patch with tar £6")
  expect till(tab) == "£46"
  skip_night(tab)
  expect tab.texts(css(".wet .name")).has("Royal Suite")
  expect tab.texts(css(".sums dd"))[1] == "−£37" and till(tab) == "£38"
  expect work_news(tab) == [
    "The slater finished East slates 1.",
    "The slater passed over West slates 1, because of the west gale.",
  ]
  expect tab.count(css(".patch")) == 1
  tab.click("On to winter")
  expect (tab.count(css("#slates-east_1 .is-tight")), tab.count(css(".patch"))) == (1, 0)
  expect tab.has_text(css(".desk"), "east gale")
  skip_night(tab)
  expect work_news(tab) == ["The slater finished West slates 1."]
}

test "a sagging rafter and its slates are both finished after one night" {
  tab = resume(players.play(:idler, 1871, seasons: 6))
  tab.press_in("West slates 5", "enter")
  expect till(tab) == "£105" and tab.is_disabled("Lay new slates £49")
  expect tab.has_text(css(".closer-look"), "New slates won't sit on a sagging rafter.")
  book(tab, "West rafter 5", "Replace the timber £41")
  book(tab, "West slates 5", "Lay new slates £49")
  skip_night(tab)
  expect work_news(tab)
    == ["The carpenter finished West rafter 5.", "The slater finished West slates 5."]
  expect till(tab) == "−£15"
}

test "slates whose rafter begins to sag in the night are passed over, and stay first" {
  passed_over: List<Text> = ["The slater passed over West slates 1, because of a sagging rafter."]
  tab = resume(players.play(:idler, 1871, seasons: 6))
  book(tab, "West slates 1", "Lay new slates £49")
  skip_night(tab)
  expect tab.has_text(css(".damage"), "West rafter 1 has begun to sag.")
  expect work_news(tab) == passed_over
  tab.press("n")
  expect tab.texts(css(".held")) == ["Held up tonight by a sagging rafter."]
  skip_night(tab)
  expect work_news(tab) == passed_over
  tab.press("n")
  expect listed_for(tab, :slater) == ["West slates 1 £49"] and till(tab) == "£7"
}
