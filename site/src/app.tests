import test_tabs { css, open_tab }
import ./rules/players
import ./visit { on_phone, resume, till }

with test_tabs

test "the cutaway shows the roof that you inherit" {
  tab = open_tab("/")
  expect (tab.count(css(".beam")), tab.count(css(".beam.sagging"))) == (23, 1)
  expect (tab.count(css(".slates")), tab.count(css(".slates.is-broken"))) == (12, 3)
}

test "the cutaway has a key to the slates' colors" {
  expect open_tab("/").texts(css(".slate-key li"))
    == ["Tight", "Worn (they crack at 60%)", "Cracked, broken or gone", "Patched"]
}

test "eight of the twelve bedrooms have guests, and those under the drips are at risk" {
  tab = open_tab("/")
  expect (tab.count(css(".bedroom")), tab.count(css(".guest"))) == (12, 8)
  expect tab.texts(css(".at-risk .name")) == ["Swan", "Otter", "Coot", "Perch", "Newt", "Toad"]
}

test "the water is drawn along the timbers, and drips from their feet" {
  tab = open_tab("/")
  expect tab.count(css(".course")) == 4
  expect tab.count(css(`.course[d="M525 53V81L490 104L665 262L735 334"]`)) == 1
  expect tab.count(css(`.wood[d="M490 104L665 262"], .wood[d="M665 262L735 334"]`)) == 2
  expect tab.count(css(`.drip[d="M735 334V400"]`)) == 1
}

test "a scissor beam that's left to sag drips from its middle, on the Royal Suite" {
  tab = resume(players.play(:idler, 1871, seasons: 6))
  visit.skip_night(tab)
  expect tab.count(css(`.course[d="M525 53V81L490 104L595 198"]`)) == 1
  expect tab.count(css(`.drip[d="M595 198V400"]`)) == 1
  expect tab.texts(css(".wet .name")).has("Royal Suite")
}

test "a west heel that's left to sag drips from its foot, on Otter" {
  tab = resume(players.play(:idler, 1871, seasons: 8))
  tab.click("Inspect the roof £20")
  expect till(tab) == "£36"
  expect tab.count(css(`.course[d="M595 53V81L630 104L455 262L385 334"]`)) == 1
  expect tab.count(css(`.drip[d="M385 334V400"]`)) == 1
  expect tab.count(css(`.drip[d^="M455 "]`)) == 0
  at_risk = tab.texts(css(".at-risk .name"))
  expect at_risk.has("Otter") and at_risk.has("Newt")
}

// README.md gives this as its example, with the same figures.
test "doing as the welcome says keeps every guest dry on the first night" {
  tab = open_tab("/")
  expect till(tab) == "£80" and tab.is_visible("0 porters")
  expect tab.is_visible("Guests may get wet in Swan, Otter and Coot, for up to £31 in refunds.")
  for place in [
    "east side of Coot", "east side of Otter", "west side of Swan", "east side of Swan",
  ] {
    tab.click("Bucket over the {place}")
  }

  expect till(tab) == "£68"
  tab.click("Hire a porter")
  expect tab.is_visible("8 guests will pay £92. Upkeep and wages come to £49.")
  expect tab.is_visible("Every guest will stay dry.")
  visit.skip_night(tab)
  expect tab.is_visible("No complaints") and till(tab) == "£111"
}

test "the keys work, but not behind a dialog" {
  tab = open_tab("/")
  tab.click("Hire a porter")
  tab.press("u")
  expect tab.is_visible("0 porters")
  tab.press("?")
  expect tab.is_visible("Water runs downhill")
  tab.press("n")
  tab.press("escape")
  tab.press("n")
  expect tab.is_visible("Skip to morning")
}

test "How to play says where a drip lands" {
  tab = open_tab("/")
  tab.click("How to play")
  expect tab.has_text(
    css("dialog"),
    "A drip falls straight to the loft floor, past any timber below it",
  )
}

test "How to play and a picked room give the refund by the pint, and no longer speak of half" {
  tab = open_tab("/")
  tab.press_in("Swan", "enter")
  expect tab.texts(css(".closer-look > p")) == [
    "It lets for £13. A damp guest gets £2 back for each pint, up to what they paid. "
      + "From 6 pints the room is soaked, and they get it all.",
  ]
  expect not tab.screen().contains("half")
  tab.click("How to play")
  expect tab.has_text(
    css("dialog"),
    "has £2 back for each pint, up to what they paid. "
      + "From 6 pints the room is soaked, and they have the whole rent back.",
  )
  expect not tab.screen().contains("half")
}

test "the welcome and How to play explain the waiting, and How to play gives each rank's worth" {
  tab = open_tab("/")
  expect tab.has_text(css(".welcome"), "each finish one job a season, after the night's rain")
  tab.click("How to play")
  for words in [
    "New slates join the slater's list",
    "The carpenter finishes his first job.",
    "£1,200 to be “A Respectable House”",
    "£2,500 to be “A Fine Old Inn”",
    "£4,000 to be “The Pride of the County”",
    "With less, it's “Still the Inn of Buckets”.",
  ] {
    expect tab.has_text(css("dialog"), words)
  }
}

test "hurrying past the last night doesn't throw the verdict away" {
  tab = resume(players.play(:idler, 1871, seasons: 12))
  for _ in 0..6 { tab.press("n") }
  expect tab.is_visible("The bank takes the keys")
}

test "clicking at random never breaks the page" {
  set_time_limit(180s)
  open_tab("/").run_random_steps(120)
}

test "the page fits a phone, and the cutaway can still be tapped when it's zoomed in" {
  tab = on_phone(390, 800)
  expect not tab.overflows_horizontally(css("html"))
  tab.tap("Zoom in")
  tab.tap("Bucket over the west side of Royal Suite")
  expect till(tab) == "£77"
}

test "on a phone, a finger can book two jobs and put the second first" {
  tab = on_phone(390, 800)
  for slates in ["#slates-west_1", "#slates-east_1"] {
    tab.tap(css(slates))
    tab.tap("Lay new slates £35")
  }

  tab.tap("Do this next: East slates 1")
  expect visit.listed_for(tab, :slater) == ["East slates 1 £35", "West slates 1 £35"]
  expect not tab.overflows_horizontally(css("html"))
}

test "on a phone, the warning that a job must wait isn't hidden behind the desk's buttons" {
  set_time_limit(120s)
  tab = on_phone(390, 740)
  tab.tap(css(each("#slates-west_1", "#timber-prop")))
  note = tab.bounding_box(css(".closer-look p + .order small"))
  expect 0.0 < note.y and note.y + note.height <= tab.bounding_box(css(".desk footer")).y
}
