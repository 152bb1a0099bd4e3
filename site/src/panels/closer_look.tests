import json
import test_tabs { BrowserTab, css, open_tab }
import ../rules/game { Diary, Move }
import ../rules/night
import ../rules/orders { Order }
import ../rules/players
import ../visit { give_order, listed_for, next_day, resume, skip_night, till }

with test_tabs

fn report(tab: BrowserTab) -> Text { tab.texts(css(".closer-look > p"))[0] }

test "a careless patch sends the water to the Royal Suite, and Undo takes it back" {
  tab = open_tab("/")
  tab.click("West slates 1")
  tab.click("Patch with tar £6")
  expect till(tab) == "£74" and tab.texts(css(".at-risk .name")).has("Royal Suite")
  expect tab.attribute(css(".runoff"), "d") == "M525 53L455 99V127"
  tab.click("Undo")
  expect till(tab) == "£80" and not tab.texts(css(".at-risk .name")).has("Royal Suite")
  expect tab.is_disabled("Undo")
}

test "a bucket is bought once, and saves its room only with a porter" {
  tab = open_tab("/")
  for _ in 0..2 { tab.click("Bucket over the east side of Otter") }
  expect till(tab) == "£77" and tab.texts(css(".at-risk .name")).has("Otter")
  tab.click("Hire a porter")
  expect tab.texts(css(".takings")) == ["8 guests will pay £92. Upkeep and wages come to £49."]
  skip_night(tab)
  expect tab.texts(css(".sums dd")) == ["£92", "−£21", "−£9", "−£40", "£22"]
}

test "with no porter a bucket is still full next season, and can't be moved" {
  tab = open_tab("/")
  tab.click("Bucket over the east side of Coot")
  skip_night(tab)
  tab.click("On to summer")
  tab.click("Bucket over the east side of Coot")
  expect tab.is_visible("The bucket over the east side of Coot holds 16 of its 16 pints.")
  expect tab.attribute(css(".contents"), "d") == tab.attribute(css(".bucket"), "d")
  expect tab.is_disabled("Pick it up")
}

test "a bucket that's picked up is set down again for nothing, and the next costs £3" {
  tab = open_tab("/")
  for _ in 0..2 { tab.click("Bucket over the east side of Otter") }
  expect till(tab) == "£77"
  tab.click("Pick it up")
  expect report(tab) == "The boards are bare over the east side of Otter."
  expect tab.texts(css(".price")) == List.filled(8, "£0")
  tab.click("Bucket over the east side of Coot")
  expect till(tab) == "£77" and tab.texts(css(".price")) == List.filled(7, "£3")
}

test "there's enough for two runs of slates, and the first ends its leak the next day" {
  tab = open_tab("/")
  tab.press_in("East slates 1", "enter")
  tab.click("Lay new slates £35")
  tab.click("West slates 1")
  tab.click("Lay new slates £35")
  expect till(tab) == "£10" and tab.count(css(".course")) == 4
  tab.click("West slates 5")
  expect tab.is_disabled("Lay new slates £35") and tab.is_visible("There isn't enough in the till.")
  next_day(tab)
  expect tab.count(css(".course")) == 3
}

test "a wet timber costs more for a season's delay" {
  tab = open_tab("/")
  tab.click("West knee")
  expect tab.is_visible("Replace the timber £42")
  skip_night(tab)
  tab.click("On to summer")
  tab.click("West knee")
  expect tab.has_text(css(".closer-look"), "69% rotten")
  tab.click("Replace the timber £46")
  expect till(tab) == "£55" and tab.count(css(".sagging")) == 1
  next_day(tab)
  expect tab.count(css(".sagging")) == 0
}

test "once the survey is out of date, rot and water are hidden until an inspection" {
  tab = resume(players.play(:bucketeer, 1871, seasons: 4))
  expect (tab.count(css(".course")), tab.count(css(".rot"))) == (0, 1)
  tab.click("Uncle's prop")
  expect tab.is_disabled("Replace the timber")
  tab.click("Inspect the roof £20")
  expect tab.count(css(".course")) >= 4 and tab.count(css(".rot")) >= 13
  expect tab.is_visible("The survey holds for 4 nights") and tab.is_disabled("Undo")
}

test "shutting one room and refurnishing another changes the takings" {
  tab = open_tab("/")
  tab.click("Coot")
  tab.click("Shut the room")
  tab.click("Heron")
  tab.click("Refurnish it £35")

  // The guest from Coot, at £8, moves to Perch, at £7.
  expect tab.has_text(css(".takings"), "8 guests will pay £95.")
}

test "a shut room can be reopened, and putting it away brings back the welcome" {
  tab = open_tab("/")
  give_order(tab, "Royal Suite", "Shut the room")
  expect tab.texts(css("#room-suite .notice")) == ["Shut"]
  expect tab.has_text(css(".takings"), "8 guests will pay £75.")
  tab.click("Reopen the room")
  expect tab.has_text(css(".takings"), "8 guests will pay £92.") and tab.count(css(".welcome")) == 0
  tab.click("Put away")
  expect tab.is_visible("It's all yours") and tab.count(css(".closer-look")) == 0
}

test "a patch counts down its four nights, and then peels off" {
  tab = open_tab("/")
  give_order(tab, "West slates 5", "Patch with tar £6")
  expect report(tab).ends_with(" The patch will hold for 4 nights.")
  expect not tab.has_text(css(".closer-look"), "Patch with tar")
  for _ in 0..3 { next_day(tab) }
  tab.press_in("West slates 5", "enter")
  expect report(tab).ends_with(" The patch will hold for 1 night.")
  expect tab.is_enabled("Patch with tar £6")
  skip_night(tab)
  expect tab.texts(css(".damage"))
    == ["The patch has peeled off West slates 5. East slates 6 have cracked."]
  expect till(tab) == "£135"
}

test "the slates that the surveyor chalks say that they'll crack tonight, and do" {
  tab = resume(players.play(:idler, 1871, seasons: 3))
  expect (tab.count(css(".slates .chalk")), tab.count(css("#slates-east_6 .chalk"))) == (1, 1)
  tab.press_in("East slates 6", "enter")
  expect report(tab)
    == "Worn. They keep out the rain, but not water from a patch above. "
      + "The surveyor says that they'll crack tonight."
  skip_night(tab)
  expect tab.has_text(css(".damage"), "East slates 6 have cracked.") and till(tab) == "£125"
}

test "after seven idle nights two rooms can't be let, and slates that have gone can't be tarred" {
  tab = resume(players.play(:idler, 1871, seasons: 7))
  expect till(tab) == "£75"
  expect tab.texts(css(".bedroom:has(.notice) :is(.name, .notice)"))
    == ["Coot", "Unsafe", "Toad", "Unsafe"]
  tab.press_in("Coot", "enter")
  expect report(tab)
    == "It lets for £8. "
      + "It can't be let until the timber that has rotted through above it is replaced."
  tab.press_in("West slates 1", "enter")
  expect report(tab) == "Gone, leaving a hole three times the size of a crack."
  expect tab.is_disabled("Patch with tar £6") and tab.is_visible("There are no slates left to tar.")
}

test "a wing is drawn once it's built" {
  tab = resume(players.play(:mender, 1871, seasons: 23))
  tab.click("East wing")
  tab.click("Build the wing £180")
  next_day(tab)
  expect (tab.count(css(".bedroom")), tab.count(css(".plot"))) == (14, 1)
}

test "a beam over four rooms that has rotted through names the two that it makes unsafe" {
  tab = resume(players.play(:bucketeer, 1871, seasons: 14))
  tab.press_in("West scissor beam", "enter")
  expect tab.has_text(css(".closer-look"), "Royal Suite and Trout")
}

test "each timber that has rotted through names just the rooms that it makes unsafe" {
  for timber in Timber.all {
    neglected = Inn { ..inn.inherit(1), woodwork: rot.Woodwork([(timber, rot.rotten)]) }
    report = rot_report(timber, rot.rotten)
    expect Room.all.filter(room => report.contains(room.label))
      == Room.all.filter(room => neglected.is_unsafe(room))
  }
}

fn first_note(tab: BrowserTab) -> Text { tab.texts(css(".closer-look .order small"))[0] }

test "before a job is paid for, the desk says that it must wait, and behind how many" {
  wait = "This won't be done before tonight's rain. It joins the"
  tab = resume(players.play(:bucketeer, 1871, seasons: 4))
  tab.press_in("West wing", "enter")
  expect first_note(tab) == "{wait} carpenter's list, with 0 jobs ahead of it."
  tab.press_in("West knee", "enter")
  expect first_note(tab).starts_with("{wait} carpenter's list, with 0 jobs ahead of it.")
  tab.click(css(".closer-look .order button"))
  tab.press_in("West slates 2", "enter")
  expect first_note(tab) == "{wait} slater's list, with 0 jobs ahead of it."
  tab.click("Lay new slates £19")
  tab.press_in("West slates 3", "enter")
  expect first_note(tab) == "{wait} slater's list, with 1 job ahead of it."
}

test "booked slates can't be booked again, but can be patched or moved up" {
  tab = open_tab("/")
  give_order(tab, "West slates 1", "Lay new slates £35")
  expect till(tab) == "£45" and tab.texts(css(".at-risk .name")).has("Swan")
  expect tab.texts(css(".closer-look .order button")) == ["Patch with tar £6"]
  give_order(tab, "East slates 1", "Lay new slates £35")
  expect tab.texts(css("p.booked")) == ["Booked and paid for, as number 2 on the slater's list."]
  tab.click("Do this next")
  expect tab.texts(css("p.booked")) == ["Booked and paid for, as number 1 on the slater's list."]
  expect listed_for(tab, :slater) == ["East slates 1 £35", "West slates 1 £35"]
}

test "a waiting timber goes on rotting, at no further charge" {
  tab = open_tab("/")
  give_order(tab, "West knee", "Replace the timber £42")
  give_order(tab, "West scissor beam", "Replace the timber £24")
  expect tab.has_text(css(".closer-look"), "38% rotten")
  next_day(tab)
  expect tab.texts(css(".gauge :is(strong, li)"))
    == ["126 pints have got in", "0 caught", "118 soaked up", "8 dried", "0 drained away"]
  tab.press_in("West knee", "enter")
  expect tab.has_text(css(".closer-look"), "Sound oak.")
  tab.press_in("West scissor beam", "enter")
  expect tab.has_text(css(".closer-look"), "43% rotten")
  expect listed_for(tab, :carpenter) == ["West scissor beam £24"]
  next_day(tab)
  tab.press_in("West scissor beam", "enter")
  expect tab.has_text(css(".closer-look"), "Sound oak.") and till(tab) == "£56"
}

test "a waiting timber doesn't give its rot away once the survey is out of date" {
  var diary = players.play(:bucketeer, 1871, seasons: 3)
  diary.moves += [Move.order(:replace(:west_knee)), :order(:replace(:prop)), :open_doors]
  tab = resume(diary)
  tab.press_in("Uncle's prop", "enter")
  expect tab.has_text(css(".closer-look"), "It looks well enough from here.")
  expect tab.count(css("p.booked")) == 1 and not tab.has_text(css(".closer-look"), "£")
}

// East slates 5 are new on the second night, and East slates 4 above them are patched in the end.
fn with_patch_above_new_slates(nights: Int, is_inspected: Bool) -> BrowserTab {
  first_day: List<Order> = [
    :place_bucket(3), :place_bucket(5), :place_bucket(10), :place_bucket(11), :hire_porter,
  ]
  var moves = first_day.map(order => Move.order(order)) + [:open_doors, :order(:reslate(:east_5))]
  moves += List.filled(nights, Move.open_doors)
  tab = resume(Diary(1871, moves: moves))
  if is_inspected { tab.click("Inspect the roof £20") }
  give_order(tab, "East slates 4", "Patch with tar £6")
  tab.press_in("East slates 5", "enter")
  tab
}

const tight = "Tight. They shed the rain, and any that a patch sends down."

const may_loosen = "Tight. They shed the rain. They shed a patch's water too, "
  + "until the wind loosens them, which may be before tonight's rain."

const will_loosen = "Tight, but the surveyor says that they'll work loose tonight. "
  + "They'll keep out the rain, but not water from a patch above."

test "tight slates warn that they may or will work loose, and the morning says that they did" {
  (is_inspected, by_day, warning, by_morning) =
    each((false, "£52", may_loosen, "£20"), (true, "£32", will_loosen, "£0"))
  tab = with_patch_above_new_slates(8, is_inspected)
  expect (till(tab), report(tab)) == (by_day, warning)
  skip_night(tab)
  expect tab.texts(css(".refunded", showing: "Teal"))[0].ends_with("12 pints £9 back of £9")
  expect till(tab) == by_morning
  expect tab.has_text(css(".damage"), "East slates 5 worked loose and let in a patch's water.")
}

test "a day sooner, the same slates give no warning, and shed the water" {
  tab = with_patch_above_new_slates(7, true)
  expect (till(tab), report(tab)) == ("£63", tight)
  skip_night(tab)
  expect till(tab) == "£45" and not tab.has_text(css(".desk"), "East slates 5")
}

// The days of a mender's game on which a patch lies just above tight slates, once he has tarred all
// that he can. He seldom has a survey unless he pays for one that day.
fn days_with_tar_above_tight_slates(seed: Int, is_inspected: Bool) -> List<Diary> {
  var game = Diary(seed).replay(), days = List<Diary>()
  for move in players.play(:mender, seed).moves {
    if move == :open_doors {
      var tarred = copy game
      if is_inspected { _ = tarred.play(:order(:inspect)) }
      for slate in Slate.all { _ = tarred.play(:order(:patch(slate))) }
      roof = tarred.inn.roof
      if Slate.all.any(
        slate => roof.is_patched(slate) and slate.below().map(it => roof.condition(it)) == :tight
      ) {
        days.push(Diary(seed, moves: tarred.moves))
      }
    }

    _ = game.play(move)
  }

  days
}

test "on any day, what's said of tight slates is borne out by the night" {
  set_time_limit(300s)
  is_inspected = each(false, true)
  tab = open_tab("/")
  var (spared, loosened, wetted) = (0, 0, 0)
  for diary in [1, 10].flat_map(seed => days_with_tar_above_tight_slates(seed, is_inspected)) {
    today = diary.replay().inn
    real = night.pass(today, today.weather())
    visit.save_in_another_tab(tab, json.encode(diary))
    var named = List<Text>()
    for slate in today.slates().filter(it => today.roof.condition(it) == :tight) {
      is_loosened = real.after.roof.wear_of(slate) >= 25
      tab.press_in(slate.label, "enter")
      expect report(tab)
        == if not today.is_surveyed() {
          may_loosen
        } else if is_loosened {
          will_loosen
        } else {
          tight
        }

      if real.storm.streams.any(it => it.route.timbers[0] == slate.rafter) {
        expect is_loosened
        named.push("{slate.label} worked loose and let in a patch's water.")
        wetted += 1
      } else if is_loosened {
        loosened += 1
      } else {
        spared += 1
      }
    }

    tab.press("n")
    tab.press("n")
    news = tab.texts(css(".damage")).join(" ")
    expect named.all(it => news.contains(it))
      and news.split_text("worked loose").list().size == named.size + 1
  }

  // If a change to the rules fails this, choose other seeds above.
  expect spared > 0 and loosened > 0 and wetted > 0
}
