import test_tabs { BrowserTab, css }
import ../rules/game { Diary }
import ../rules/night { Night }
import ../rules/players
import ../rules/roof { Leak }
import ../rules/rooms
import ../rules/survey
import ../visit
import ./paths { Corner, corners_of }
import ../rules/weather

fn top_of(timber: Timber) -> Corner { Corner { x: timber.top.x, y: timber.top.y } }
fn foot_of(timber: Timber) -> Corner { Corner { x: timber.foot.x, y: timber.foot.y } }

fn is_halfway_down(corner: Corner, timber: Timber) -> Bool {
  corner.x - timber.top.x == timber.foot.x - corner.x
    and corner.lies_on(top_of(timber), foot_of(timber))
}

fn under_the_slates(corner: Corner) -> Corner { Corner { ..corner, y: corner.y + 28 } }

// A route stops at the first timber that sags, so more sags make no routes but these.
fn every_stream() -> List<Stream> {
  leaks = Slate.all.map(slate => Leak { hole: slate, entry: slate, size: 1 })
  storm.streams_of(leaks, []) + Timber.all.flat_map(timber => storm.streams_of(leaks, [timber]))
}

test "every route is drawn in through the slates, and down each of its timbers to its outlet" {
  for stream in every_stream() {
    (timbers, last) = (stream.route.timbers, stream.route.last())
    corners = corners_of(course(stream))
    end = corners[corners.size - 1]
    expect corners[1] == under_the_slates(corners[0])
    expect is_halfway_down(corners[1], stream.leak.entry.rafter)
    expect corners[2..corners.size - 1] == timbers[..timbers.size - 1].map(foot_of)
    expect end.lies_on(top_of(last), foot_of(last))
    for i in 1..corners.size { expect corners[i].y >= corners[i - 1].y }
    match stream.route.outlet {
      :gutter => expect end == foot_of(last)
      :drip(spot) => expect end.x == 70 * spot + 35
    }
  }
}

test "every drip falls straight from the end of its course to the ceiling of the room below" {
  for stream in every_stream() {
    :drip(spot) = stream.route.outlet else continue
    [start, end] = corners_of(drip(stream, spot)) else panic("a drip is one line")
    expect corners_of(course(stream)).last() == start
    expect end.x == start.x and end.y > start.y
    below = rooms.under(spot)
    expect end.y + layout.floor_thickness == layout.ceiling_of(below[0].storey)
    for room in below {
      expect 0 < end.x - room.bay * layout.room_width < layout.room_width
    }
  }
}

// Each slope from the top down, and the middle of the gutter that house.stet draws below it.
const slopes: List<(List<Slate>, Corner)> = [
  ([:west_1, :west_2, :west_3, :west_4, :west_5, :west_6], Corner { x: 126, y: 343 }),
  ([:east_1, :east_2, :east_3, :east_4, :east_5, :east_6], Corner { x: 994, y: 343 }),
  ([:west_wing_1, :west_wing_2], Corner { x: -14, y: 449 }),
  ([:east_wing_1, :east_wing_2], Corner { x: 1134, y: 449 }),
]

expect slopes.flat_map(slope => slope.0) == Slate.all

test "every patch's runoff is drawn over the slates, to any that are below it or to the gutter" {
  for (slates, gutter) in slopes {
    for at, patched in slates {
      for entry in slates[at + 1..].map(slate => some(slate)) + [none] {
        [start, brink, end] = corners_of(runoff(patched, entry)) else panic("it runs, then drops")
        expect is_halfway_down(under_the_slates(start), patched.rafter)
        expect end == under_the_slates(brink)
        expect if entry is some(slate) { is_halfway_down(end, slate.rafter) } else { end == gutter }
      }
    }
  }
}

fn expect_paths(tab: BrowserTab, selector: Str, expected: [Text]) {
  expect tab.count(css(selector)) == expected.size
  for path in expected {
    expect tab.count(css("{selector}[d='{path}']")) == expected.count(other => other == path)
  }
}

fn expect_water(tab: BrowserTab, shown: Night, streams: [Stream]) {
  courses = streams.map(course)
  patched = Slate.all.filter(slate => shown.roof.is_patched(slate))
  runoffs = patched.map(slate => runoff(slate, shown.roof.entry_for(slate)))
  drips = streams.filter_map(it => if it.outflow > 0 and it.route.outlet is :drip(spot) {
    some(drip(it, spot))
  } else {
    none
  })

  expect_paths(tab, ".course", courses)
  expect_paths(tab, ".runoff", runoffs)
  expect_paths(tab, ".glint", courses + runoffs)
  expect_paths(tab, ".drip", drips)
}

test "the page draws those paths and no others, by day, in the night and at dawn" with test_tabs {
  diary = players.bodged_games()[each(0, 1)]
  inn = diary.replay().inn
  tab = visit.resume(diary)
  expect_paths(
    tab,
    ".beam .wood",
    inn.timbers().map(it => "M{it.top.x} {it.top.y}L{it.foot.x} {it.foot.y}"),
  )
  feared = survey.forecast(inn) else panic("the bodger keeps a survey")
  expect_water(tab, feared, feared.storm.streams)

  real = night.pass(inn, inn.weather())
  tab.click("Open for the night")
  expect_water(tab, real, real.storm.hours[0].streams)
  tab.click("Skip to morning")
  expect_water(tab, real, real.storm.streams)
}

test "the slates, buckets and bedrooms are drawn where that water meets them" with test_tabs {
  diary = players.bodged_games()[each(0, 1)]
  inn = diary.replay().inn
  tab = visit.resume(diary)
  for slate in inn.slates() {
    // Slates are drawn from 0 to 70, and this has to take those to the two ends of their rafter.
    (top, foot) = (top_of(slate.rafter), foot_of(slate.rafter))
    expect tab.attribute(css("[aria-label='{slate.label}'] .slates"), "transform")
      == "matrix({(foot.x - top.x) / 70} {F64(foot.y - top.y) / 70.0} 0 1 {top.x} {top.y})"
    expect (tab.count(css("[aria-label='{slate.label}'] .patch")) == 1)
      == inn.roof.is_patched(slate)
  }

  for stream in storm.streams_of(inn.roof.leaks(), inn.woodwork.all_sagging()) {
    :drip(spot) = stream.route.outlet else continue
    splash = corners_of(drip(stream, spot))[1]
    expect tab.attribute(css("[aria-label='Bucket {rooms.place_of(spot)}'] g"), "transform")
      == "translate({splash.x} {splash.y})"
  }

  for room in inn.rooms() {
    expect tab.attribute(css("[aria-label='{room.label}'] .bedroom"), "transform")
      == "translate({140 * room.bay} {408 + 104 * Int(room.storey)})"
  }
}

test "no drip is drawn while the timbers still soak up all of a leak" with test_tabs {
  // The first hour has 1 pint of rain, so no leak brings more than 2, and each timber takes 1.
  seed = List.filled_by(50, it => it).first_where(it => weather.on_turn(it, 0).hourly[0] == 1)
    else panic("some night starts lightly")
  tab = visit.resume(Diary(seed))
  expect tab.count(css(".beam.damp")) == 0
  tab.click("Open for the night")
  expect (tab.count(css(".course")), tab.count(css(".drip"))) == (4, 0)
  expect tab.count(css(".beam.damp")) == 7
}
