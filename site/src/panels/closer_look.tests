import test_tabs { css, open_tab }
import ../rules/players
import ../visit { resume, skip_night, till }

with test_tabs

test "a careless patch sends the water to the Royal Suite, and Undo takes it back" {
  tab = open_tab("/")
  tab.click("West slates 1")
  tab.click("Patch with tar £6")
  expect till(tab) == "£74" and tab.texts(css(".at-risk .name")).has("Royal Suite")
  expect tab.attribute(css(".runoff"), "d") == "M525 53L455 99V127"
  tab.click("Undo")
  expect till(tab) == "£80" and not tab.texts(css(".at-risk .name")).has("Royal Suite")
  expect tab.is_disabled("Undo")
}

test "a bucket is bought once, and saves its room only with a porter" {
  tab = open_tab("/")
  for _ in 0..2 { tab.click("Bucket over the east side of Otter") }
  expect till(tab) == "£77" and tab.texts(css(".at-risk .name")).has("Otter")
  tab.click("Hire a porter")
  expect tab.texts(css(".takings")) == ["8 guests will pay £92. Upkeep and wages come to £49."]
  skip_night(tab)
  expect tab.texts(css(".sums dd")) == ["£92", "−£21", "−£9", "−£40", "£22"]
}

test "with no porter a bucket is still full next season, and can't be moved" {
  tab = open_tab("/")
  tab.click("Bucket over the east side of Coot")
  skip_night(tab)
  tab.click("On to summer")
  tab.click("Bucket over the east side of Coot")
  expect tab.is_visible("The bucket over the east side of Coot holds 16 of its 16 pints.")
  expect tab.attribute(css(".contents"), "d") == tab.attribute(css(".bucket"), "d")
  expect tab.is_disabled("Pick it up")
}

test "there's enough for two runs of slates, and the first ends its leak the next day" {
  tab = open_tab("/")
  tab.press_in("East slates 1", "enter")
  tab.click("Lay new slates £35")
  tab.click("West slates 1")
  tab.click("Lay new slates £35")
  expect till(tab) == "£10" and tab.count(css(".course")) == 4
  tab.click("West slates 5")
  expect tab.is_disabled("Lay new slates £35") and tab.is_visible("There isn't enough in the till.")
  visit.next_day(tab)
  expect tab.count(css(".course")) == 3
}

test "a wet timber costs more for a season's delay" {
  tab = open_tab("/")
  tab.click("West knee")
  expect tab.is_visible("Replace the timber £42")
  skip_night(tab)
  tab.click("On to summer")
  tab.click("West knee")
  expect tab.has_text(css(".closer-look"), "69% rotten")
  tab.click("Replace the timber £46")
  expect till(tab) == "£55" and tab.count(css(".sagging")) == 1
  visit.next_day(tab)
  expect tab.count(css(".sagging")) == 0
}

test "once the survey is out of date, rot and water are hidden until an inspection" {
  tab = resume(players.play(:bucketeer, 1871, seasons: 4))
  expect (tab.count(css(".course")), tab.count(css(".rot"))) == (0, 1)
  tab.click("Uncle's prop")
  expect tab.is_disabled("Replace the timber")
  tab.click("Inspect the roof £20")
  expect tab.count(css(".course")) >= 4 and tab.count(css(".rot")) >= 13
  expect tab.is_visible("The survey holds for 4 nights") and tab.is_disabled("Undo")
}

test "shutting one room and refurnishing another changes the takings" {
  tab = open_tab("/")
  tab.click("Coot")
  tab.click("Shut the room")
  tab.click("Heron")
  tab.click("Refurnish it £35")

  // The guest from Coot, at £8, moves to Perch, at £7.
  expect tab.has_text(css(".takings"), "8 guests will pay £95.")
}

test "a wing is drawn once it's built" {
  tab = resume(players.play(:mender, 1871, seasons: 23))
  tab.click("East wing")
  tab.click("Build the wing £180")
  visit.next_day(tab)
  expect (tab.count(css(".bedroom")), tab.count(css(".plot"))) == (14, 1)
}

test "a beam over four rooms that has rotted through names the two that it makes unsafe" {
  tab = resume(players.play(:bucketeer, 1871, seasons: 14))
  tab.press_in("West scissor beam", "enter")
  expect tab.has_text(css(".closer-look"), "Royal Suite and Trout")
}

test "each timber that has rotted through names just the rooms that it makes unsafe" {
  for timber in Timber.all {
    neglected = Inn { ..inn.inherit(1), woodwork: rot.Woodwork([(timber, rot.rotten)]) }
    report = rot_report(timber, rot.rotten)
    expect Room.all.filter(room => report.contains(room.label))
      == Room.all.filter(room => neglected.is_unsafe(room))
  }
}
