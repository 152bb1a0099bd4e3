import test_tabs { BrowserTab, css, open_tab }
import ../rules/frame { Timber }
import ../rules/game { Diary, Move }
import ../rules/inn
import ../rules/players
import ../visit { give_order, resume, skip_night, till }

fn mark_at(tab: BrowserTab, transform: Str) -> List<Text> {
  tab.texts(css(".mark[transform='{transform}']"))
}

test "each booked thing is marked with its place on its own list" with test_tabs {
  orders = [Move.order(:reslate(:west_1)), :order(:replace(:prop)), :order(:reslate(:east_4))]
  tab = resume(Diary(1871, moves: orders))
  places = ["translate(512 43)", "translate(829 269)", "translate(818 181)"]
  expect places.flat_map(it => mark_at(tab, it)) == ["1", "1", "2"]
  expect tab.attribute("East slates 4", "aria-description") == "Number 2 on the slater's list."
  tab.click("Do this next: East slates 4")
  expect places.flat_map(it => mark_at(tab, it)) == ["2", "1", "1"]

  // The morning's picture is still the night's.
  skip_night(tab)
  expect places.flat_map(it => mark_at(tab, it)) == ["2", "1", "1"]
  tab.click("On to summer")
  expect tab.count(css(".mark")) == 1 and mark_at(tab, places[0]) == ["1"]
}

test "no mark covers another, even with everything booked" {
  jobs = Slate.all.map(it => Job.slates(it)) + Timber.all.map(it => Job.timber(it))
  shown = scene.by_day(inn.inherit(1), none)
  measured = each(List<Slate>(), Slate.all.filter(it => true))
  points = jobs.map(job => point_for(Scene { ..shown, measured }, job))
  for i, (x, y) in points {
    for (other_x, other_y) in points[..i] {
      expect (x - other_x).abs() >= 28 or (y - other_y).abs() >= 28
    }
  }
}

test "a booked wing is scaffolding, with no rooms or upkeep, until the next day" with test_tabs {
  buckets = [3, 5, 10, 11].map(spot => Move.order(:place_bucket(spot)))
  moves = buckets + List.filled(2, Move.order(:hire_porter)) + List.filled(4, Move.open_doors)
  tab = resume(Diary(1871, moves: moves))
  expect till(tab) == "£206" and tab.count(css(".scaffolding")) == 0
  give_order(tab, "West wing", "Build the wing £180")
  expect tab.count(css(".scaffolding")) == 1 and mark_at(tab, "translate(69 570)") == ["1"]
  expect tab.has_text(css(".takings"), "9 guests will pay £99. Upkeep and wages come to £61.")
  skip_night(tab)
  expect (tab.count(css(".scaffolding")), tab.count(css(".bedroom"))) == (1, 12)
  tab.press("n")
  expect (tab.count(css(".scaffolding")), tab.count(css(".bedroom"))) == (0, 14)
  expect tab.has_text(css(".takings"), "11 guests will pay £122. Upkeep and wages come to £65.")
  let_rooms = tab.texts(css(".bedroom:has(.guest) .name"))
  expect let_rooms.has("Willow") and let_rooms.has("Iris")
}

test "by day, a survey shows the wear on just the slates that are worn" with test_tabs {
  tab = open_tab("/")
  expect tab.texts(css(".wear")) == ["33%", "25%", "44%", "28%", "26%", "38%", "30%", "56%"]

  // East slates 6 run from 910 to 980.
  expect tab.texts(css(".wear[x='956']")) == ["56%"]
  expect tab.attribute("East slates 6", "aria-description") == "56% worn."
  give_order(tab, "West slates 2", "Lay new slates £15")
  expect tab.attribute("West slates 2", "aria-description")
    == "33% worn. Number 1 on the slater's list."
  for control in ["Open for the night", "Skip to morning"] {
    tab.click(control)
    expect tab.count(css(".wear")) == 0
  }

  tab.click("On to summer")
  expect tab.texts(css(".wear")) == ["26%", "45%", "29%", "27%", "39%", "32%", "57%"]
}

test "once the survey is out of date, no wear is shown until an inspection" with test_tabs {
  tab = resume(players.play(:bucketeer, 1871, seasons: 4))
  expect tab.count(css(".wear, [aria-description]")) == 0
  tab.click("Inspect the roof £20")
  expect tab.count(css(".wear")) == tab.count(css(".is-worn")) > 0
}
