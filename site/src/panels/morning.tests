import test_tabs { css, open_tab }
import ../rules/game { Diary, Move }
import ../rules/players
import ../rules/rooms { Room }
import ../visit { refurnish, resume, skip_night, till }

with test_tabs

test "the morning says that Swan's furniture is ruined, but not damp Perch's or any plain room's" {
  tab = open_tab("/")
  for room in ["Swan", "Perch"] { refurnish(tab, room) }
  skip_night(tab)
  expect tab.texts(css(".sums dd"))[..2] == ["£100", "−£41"] and till(tab) == "£29"
  expect tab.texts(css(".bedroom:has(.refund) :is(.name, .notice)"))
    == ["Swan", "£17 refund", "Otter", "£10 refund", "Coot", "£8 refund", "Perch", "£6 refund"]
  expect tab.texts(css(".ruined")) == ["The fine furniture in Swan is ruined."]

  // The next night soaks both, but Swan has nothing left to lose.
  tab.click("On to summer")
  skip_night(tab)
  expect tab.texts(css(".receipts b"))[..2] == ["£13 back of", "£11 back of"]
  expect tab.texts(css(".ruined")) == ["The fine furniture in Perch is ruined."]
}

test "furniture that's ruined in a shut room is in the news too, even after a reload" {
  tab = open_tab("/")
  refurnish(tab, "Swan")
  tab.click("Shut the room")
  skip_night(tab)
  expect tab.has_text(css(".receipts"), "Heron") and not tab.has_text(css(".receipts"), "Swan")
  expect tab.texts(css(".ruined")) == ["The fine furniture in Swan is ruined."]
  tab.reload()
  expect tab.texts(css(".ruined")) == ["The fine furniture in Swan is ruined."]
}

// The next night leaves Heron dry. It soaks Toad, shut or empty, and the guests in Otter and Swan.
const openings: List<List<Move>> = [
  [:order(:furnish(:heron))],
  [:order(:furnish(:heron)), :order(:furnish(:toad)), :order(:shut(:toad))],
  [:open_doors, :open_doors, :order(:furnish(:toad))],
  [:order(:furnish(:otter)), :order(:furnish(:swan))],
]

test "the morning names just the rooms whose fine furniture is gone the next day" {
  set_time_limit(180s)
  diaries = openings.map(moves => Diary { seed: 1871, moves }) + players.bodged_games()
  tab = resume(diaries[each(0..diaries.size)])
  furnished = css(".furnished .name")
  before = tab.texts(furnished)
  skip_night(tab)
  report = tab.texts(css(".ruined"))
  tab.press("n")
  after = tab.texts(furnished)
  lost = before.filter(room => not after.has(room))
  expect report.is_empty() == lost.is_empty()
  expect Room.all.map(it => "{it.label}").filter(room => report.any(it => it.contains(room)))
    == lost
}
