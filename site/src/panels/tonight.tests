import test_tabs { BrowserTab, css, open_tab }
import ../rules/game { Diary }
import ../rules/players
import ../visit { resume, skip_night, till }

with test_tabs

test "the outlook names the worst that can happen, and the morning is no worse" {
  diary = players.bodged_games()[each(0, 1)]
  today = diary.replay().inn
  var hardest = today.weather()
  hardest.hourly.fill(hardest.rain.peak)
  worst = night.pass(today, hardest).receipts.filter(receipt => receipt.pints > 0)
  (named, most) = (worst.map(it => it.booking.room), worst.sum(it => it.refund))

  tab = resume(diary)
  expect tab.texts(css(".outlook"))
    == ["Guests may get wet in {listed(named)}, for up to £{most} in refunds."]
  at_risk = tab.texts(css(".at-risk .name"))
  skip_night(tab)
  wet = tab.texts(css(".wet .name"))
  expect not wet.is_empty() and wet.all(room => at_risk.has(room))
  expect tab.texts(css(".sums dd"))[1].strip_prefix("−£")?.to_int() is some(paid) and paid <= most
}

test "a leak over empty rooms is no threat to the guests" {
  tab = open_tab("/")
  for room in tab.texts(css(".at-risk .name")) {
    tab.press_in(room, "enter")
    tab.click("Shut the room")
  }

  expect tab.texts(css(".outlook")) == ["Every guest will stay dry."]
  skip_night(tab)
  expect tab.is_visible("No complaints") and tab.count(css(".bedroom.wet")) > 0
}

test "the sum counts £2 a pint, up to the rent, for a room that can only get damp" {
  // At worst, 8 pints overflow Swan's bucket and 8 more miss it. Swan holds 12, and Perch gets 4.
  tab = resume(Diary(1871, moves: [:order(:place_bucket(10)), :order(:shut(:coot))]))
  expect tab.texts(css(".outlook"))
    == ["Guests may get wet in Swan, Otter and Perch, for up to £30 in refunds."]

  // That was all of Perch's £7. Once it lets for £11, those pints cost their full £8.
  visit.refurnish(tab, "Perch")
  expect tab.texts(css(".outlook"))
    == ["Guests may get wet in Swan, Perch and Otter, for up to £31 in refunds."]
}

fn rooms_let(tab: BrowserTab) -> List<Text> { tab.texts(css(".bedroom:has(.guest) .name")) }

test "once Perch is refurnished it takes Pike's guest, and Undo sends them back" {
  tab = open_tab("/")
  visit.refurnish(tab, "Perch")
  expect tab.has_text(css(".takings"), "8 guests will pay £96.")
  expect rooms_let(tab)
    == ["Royal Suite", "Heron", "Swan", "Otter", "Teal", "Coot", "Trout", "Perch"]
  tab.click("Undo")
  expect tab.has_text(css(".takings"), "8 guests will pay £92.")
  expect rooms_let(tab)
    == ["Royal Suite", "Heron", "Swan", "Otter", "Teal", "Coot", "Trout", "Pike"]
}

test "a refurnished Toad only equals Teal, so Teal keeps the last guest" {
  tab = resume(players.play(:idler, 1871, seasons: 2))
  visit.refurnish(tab, "Toad")
  expect till(tab) == "£87" and tab.has_text(css(".takings"), "5 guests will pay £69.")
  expect rooms_let(tab) == ["Royal Suite", "Heron", "Swan", "Otter", "Teal"]
}
