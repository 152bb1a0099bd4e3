import test_tabs { BrowserTab, css, open_tab }
import ../rules/game { Diary, Move }
import ../rules/players
import ../rules/rooms { Room }
import ../visit { give_order, listed_for, next_day, refurnish, resume, skip_night, till }

with test_tabs

test "the morning says that Swan's furniture is ruined, but not damp Perch's or any plain room's" {
  tab = open_tab("/")
  for room in ["Swan", "Perch"] { refurnish(tab, room) }
  skip_night(tab)
  expect tab.texts(css(".sums dd"))[..2] == ["£100", "−£43"] and till(tab) == "£27"
  expect tab.texts(css(".bedroom:has(.refund) :is(.name, .notice)"))
    == ["Swan", "£17 refund", "Otter", "£10 refund", "Coot", "£8 refund", "Perch", "£8 refund"]
  expect tab.texts(css(".ruined")) == ["The fine furniture in Swan is ruined."]

  // The next night soaks both, but Swan has nothing left to lose.
  tab.click("On to summer")
  skip_night(tab)
  expect tab.texts(css(".receipts b"))[..2] == ["£13 back of", "£11 back of"]
  expect tab.texts(css(".ruined")) == ["The fine furniture in Perch is ruined."]
}

test "furniture that's ruined in a shut room is in the news too, even after a reload" {
  tab = open_tab("/")
  refurnish(tab, "Swan")
  tab.click("Shut the room")
  skip_night(tab)
  expect tab.has_text(css(".receipts"), "Heron") and not tab.has_text(css(".receipts"), "Swan")
  expect tab.texts(css(".ruined")) == ["The fine furniture in Swan is ruined."]
  tab.reload()
  expect tab.texts(css(".ruined")) == ["The fine furniture in Swan is ruined."]
}

// The next night leaves Heron dry. It soaks Toad, shut or empty, and the guests in Otter and Swan.
const openings: List<List<Move>> = [
  [:order(:furnish(:heron))],
  [:order(:furnish(:heron)), :order(:furnish(:toad)), :order(:shut(:toad))],
  [:open_doors, :open_doors, :order(:furnish(:toad))],
  [:order(:furnish(:otter)), :order(:furnish(:swan))],
]

test "the morning names just the rooms whose fine furniture is gone the next day" {
  set_time_limit(180s)
  diaries = openings.map(moves => Diary(1871, moves: moves)) + players.bodged_games()
  tab = resume(diaries[each(0..diaries.size)])
  furnished = css(".furnished .name")
  before = tab.texts(furnished)
  skip_night(tab)
  report = tab.texts(css(".ruined"))
  tab.press("n")
  after = tab.texts(furnished)
  lost = before.filter(room => not after.has(room))
  expect report.is_empty() == lost.is_empty()
  expect Room.all.map(it => "{it.label}").filter(room => report.any(it => it.contains(room)))
    == lost
}

fn receipts_on(tab: BrowserTab) -> List<Text> { tab.texts(css(".receipts li")) }

// Each wet guest's room, pints and refund, and what they paid.
fn wet_receipts(tab: BrowserTab) -> List<Text> {
  receipts_on(tab).filter(it => it.contains("pint")).map(it => {
    var words = it
    for name in tab.texts(css(".receipts small")) { words = words.replace(" {name}", ":") }
    words
  })
}

fn refunds_and_till(tab: BrowserTab) -> (Text, Text) { (tab.texts(css(".sums dd"))[1], till(tab)) }

test "a wet guest's receipt has their room's pints, and a dry guest's has only the rent" {
  tab = open_tab("/")
  tab.click("Bucket over the west side of Swan")
  skip_night(tab)
  expect receipts_on(tab) == [
    "Otter Dr. Foster 12 pints £10 back of £10",
    "Coot Rev. Flood 12 pints £8 back of £8",
    "Swan Miss Puddifoot 3 pints £6 back of £13",
    "Royal Suite Lady Drizzleby £24",
    "Heron Col. Mackintosh £13",
    "Teal Mrs. Gamp £9",
    "Trout Mr. Wellington £8",
    "Pike Capt. Bilge £7",
  ]
  expect refunds_and_till(tab) == ("−£24", "£105")
  expect tab.is_visible("Your reputation falls from 40 to 33.")
}

test "the one pint that comes through the Royal Suite's floor costs £2" {
  tab = open_tab("/")
  give_order(tab, "East slates 1", "Patch with tar £6")
  skip_night(tab)
  expect wet_receipts(tab) == [
    "Royal Suite: 12 pints £24 back of £24",
    "Swan: 12 pints £13 back of £13",
    "Coot: 12 pints £8 back of £8",
    "Trout: 1 pint £2 back of £8",
  ]
  expect refunds_and_till(tab) == ("−£47", "£79")
  expect tab.is_visible("Your reputation falls from 40 to 25.")
}

test "five pints in the Royal Suite cost £10" {
  tab = open_tab("/")
  give_order(tab, "East slates 1", "Patch with tar £6")
  tab.click("Bucket over the east side of Royal Suite")
  for _ in 0..2 { next_day(tab) }
  tab.click("Hire a porter")
  skip_night(tab)
  expect wet_receipts(tab)
    == ["Swan: 12 pints £13 back of £13", "Royal Suite: 5 pints £10 back of £24"]
  expect refunds_and_till(tab) == ("−£23", "£106")
}

test "six pints in the Royal Suite cost its whole rent" {
  tab = open_tab("/")
  tab.click("Hire a porter")
  give_order(tab, "East slates 1", "Patch with tar £6")
  for room in ["Coot", "Swan"] {
    tab.click("Bucket over the east side of {room}")
    next_day(tab)
  }

  tab.click("Bucket over the east side of Royal Suite")
  skip_night(tab)
  expect wet_receipts(tab)[0] == "Royal Suite: 6 pints £24 back of £24"
  expect refunds_and_till(tab) == ("−£37", "£43")
}

test "a leak that's nearly caught costs less than the survey feared" {
  tab = open_tab("/")
  tab.click("Bucket over the east side of Coot")
  next_day(tab)
  tab.click("Hire a porter")
  expect tab.texts(css(".outlook"))
    == ["Guests may get wet in Swan, Otter and Coot, for up to £31 in refunds."]
  skip_night(tab)
  expect wet_receipts(tab).last() == "Coot: 2 pints £4 back of £8"
  expect refunds_and_till(tab) == ("−£27", "£114")
}

test "a damp room's refund doesn't rise with its fine furniture, which it keeps" {
  tab = open_tab("/")
  refurnish(tab, "Swan")
  give_order(tab, "West slates 1", "Patch with tar £6")
  skip_night(tab)
  expect wet_receipts(tab).has("Swan: 3 pints £6 back of £17")
  expect refunds_and_till(tab) == ("−£50", "£45") and tab.count(css(".ruined")) == 0
  tab.press("n")
  expect tab.texts(css(".furnished .name")) == ["Swan"]
}

test "a damp guest whose pints come to more than the rent gets just the rent, in the books too" {
  // Perch takes the guest from Coot, and 4 pints through Swan's floor.
  tab = open_tab("/")
  give_order(tab, "Coot", "Shut the room")
  skip_night(tab)
  expect wet_receipts(tab) == [
    "Swan: 12 pints £13 back of £13",
    "Otter: 12 pints £10 back of £10",
    "Perch: 4 pints £7 back of £7",
  ]
  tab.click("The books")
  expect tab.texts(css("tbody td")) == ["Spring 1871", "91", "30", "0", "40", "0", "101"]
}

test "on a phone, a wet guest's name has one line, and their figures have the next" {
  set_time_limit(120s)
  tab = open_tab("/")
  give_order(tab, "East slates 1", "Patch with tar £6")
  skip_night(tab)
  tab.resize(each(320, 390), 740)
  expect not tab.overflows_horizontally(css("html, .receipts"))
  [names, pints, refunds, rents] = [
    tab.bounding_boxes(css(".refunded > :first-child")),
    tab.bounding_boxes(css(".refunded .pints")),
    tab.bounding_boxes(css(".refunded b")),
    tab.bounding_boxes(css(".refunded .number")),
  ]
  expect names.size == 4
  for i, name in names {
    expect name.height < 30.0 and pints[i].height < 30.0 and pints[i].y >= name.y + name.height
    expect refunds[i].y == pints[i].y and rents[i].y == pints[i].y
  }
}

fn job_news(tab: BrowserTab) -> List<Text> { tab.texts(css(".work")) }

test "booked slates leak for a night, and are still drawn broken in the morning that they're done" {
  tab = open_tab("/")
  give_order(tab, "West slates 1", "Lay new slates £35")
  skip_night(tab)
  for _ in 0..2 {
    expect tab.texts(css(".bedroom:has(.refund) .name")) == ["Swan", "Otter", "Coot"]
    expect tab.texts(css(".sums dd"))[1] == "−£31" and till(tab) == "£66"
    expect job_news(tab) == ["The slater finished West slates 1."]
    expect (tab.count(css("#slates-west_1 .is-broken")), tab.count(css(".course"))) == (1, 4)
    tab.reload()
  }

  tab.click("On to summer")
  expect tab.count(css("#slates-west_1 .is-tight")) == 1 and listed_for(tab, :slater).is_empty()
  expect tab.count(css(".course")) == 3
  for start in ["M245 237V", "M595 53V", "M805 191V"] {
    expect tab.count(css(".course[d^='{start}']")) == 1
  }

  skip_night(tab)
  expect job_news(tab).is_empty()
}

test "a replaced timber still sags in the morning's picture, but its water counts as dried" {
  tab = open_tab("/")
  give_order(tab, "West knee", "Replace the timber £42")
  skip_night(tab)
  expect job_news(tab) == ["The carpenter finished West knee."]
  expect tab.count(css("#timber-west_knee .sagging")) == 1
  expect tab.texts(css(".gauge li")) == ["0 caught", "118 soaked up", "8 dried", "0 drained away"]
}

test "the slater passes over the side that faced the gale, and comes back to it" {
  tab = resume(players.play(:idler, 1871, seasons: 2))
  for slates in ["West slates 1", "East slates 1"] { give_order(tab, slates, "Lay new slates £35") }
  tab.click("Patch with tar £6")
  expect till(tab) == "£46"
  skip_night(tab)
  expect tab.texts(css(".wet .name")).has("Royal Suite")
  expect tab.texts(css(".sums dd"))[1] == "−£37" and till(tab) == "£38"
  expect job_news(tab) == [
    "The slater finished East slates 1.",
    "The slater passed over West slates 1, because of the west gale.",
  ]
  expect tab.count(css(".patch")) == 1
  tab.click("On to winter")
  expect (tab.count(css("#slates-east_1 .is-tight")), tab.count(css(".patch"))) == (1, 0)
  expect tab.has_text(css(".desk"), "east gale")
  skip_night(tab)
  expect job_news(tab) == ["The slater finished West slates 1."]
}

test "a sagging rafter and its slates are both finished after one night" {
  tab = resume(players.play(:idler, 1871, seasons: 6))
  tab.press_in("West slates 5", "enter")
  expect till(tab) == "£105" and tab.is_disabled("Lay new slates £49")
  expect tab.has_text(css(".closer-look"), "New slates won't sit on a sagging rafter.")
  give_order(tab, "West rafter 5", "Replace the timber £41")
  give_order(tab, "West slates 5", "Lay new slates £49")
  skip_night(tab)
  expect job_news(tab)
    == ["The carpenter finished West rafter 5.", "The slater finished West slates 5."]
  expect till(tab) == "−£15"
}

test "slates whose rafter begins to sag in the night are passed over, and stay first" {
  passed_over: List<Text> = ["The slater passed over West slates 1, because of a sagging rafter."]
  tab = resume(players.play(:idler, 1871, seasons: 6))
  give_order(tab, "West slates 1", "Lay new slates £49")
  skip_night(tab)
  expect tab.has_text(css(".damage"), "West rafter 1 has begun to sag.")
  expect job_news(tab) == passed_over
  tab.press("n")
  expect tab.texts(css(".held")) == ["Held up tonight by a sagging rafter."]
  skip_night(tab)
  expect job_news(tab) == passed_over
  tab.press("n")
  expect listed_for(tab, :slater) == ["West slates 1 £49"] and till(tab) == "£7"
}
