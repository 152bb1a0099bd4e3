import json
import test_tabs { BrowserTab, css, open_tab, wait }
import ../rules/players
import ../visit { on_phone, picked, tap_at }

with test_tabs

test "on a phone, a tap on the first day's red slates picks them" {
  (x, y, label) = each(
    (191.0, 215.0, "West slates 1"),
    (104.0, 273.0, "West slates 5"),
    (265.0, 258.0, "East slates 4"),
  )
  tab = on_phone(390, 740)
  tap_at(tab, x, y)
  expect picked(tab) == [label]
}

test "a click on the lower edge of red slates picks them, and one on the wood picks the rafter" {
  tab = open_tab("/")
  tab.resize(1366, 768)
  for (x, y, label) in [(272.0, 255.0, "West slates 5"), (262.0, 272.0, "West rafter 5")] {
    tab.point_at(css("html"), x, y)
    tab.pointer_down()
    tab.pointer_up()
    expect picked(tab) == [label]
  }
}

type Pointer = mouse | finger

// A late game, with both wings, and slates that are patched or have holes.
fn late_game(pointer: Pointer, zooms: Int) -> BrowserTab {
  diary = players.bodged_games()[0]
  tab = if pointer == :finger {
    on_phone(360, 740, save: json.encode(diary))
  } else {
    visit.resume(diary)
  }

  tab.set_frame_rate(10)
  for _ in 0..zooms { tab.click("Zoom in") }
  expect tab.count(css(".slates")) == Slate.all.size
  tab
}

// What's picked at a point that's `along` a timber, as a share of its length, and `up` from there.
fn pick_at(tab: BrowserTab, pointer: Pointer, timber: Timber, along: F64, up: F64) -> List<Text> {
  x = F64(timber.top.x) + along * (F64(timber.foot.x) - F64(timber.top.x))
  y = F64(timber.top.y) + along * (F64(timber.foot.y) - F64(timber.top.y)) - up

  // The keyboard brings it into the frame, and the wait keeps this from being a double press.
  tab.press("tab")
  tab.focus(css("#timber-{timber.name}"))
  wait(1.1s)
  if pointer == :finger {
    tab.finger_down(css(".cutaway"), x, y)
    tab.finger_up()
  } else {
    tab.point_at(css(".cutaway"), x, y)
    tab.pointer_down()
    tab.pointer_up()
  }

  picked(tab)
}

test "any slates are picked at their edges, by mouse or finger and at any zoom" {
  set_time_limit(300s)
  pointer = each(Pointer.mouse, Pointer.finger)
  tab = late_game(pointer, each(0, 2))

  // Even slates that have gone are drawn at both ends, from 9 to 22 above their rafter.
  for (along, up) in [(0.05, 11.0), (0.95, 11.0), (0.95, 21.0)] {
    for slate in Slate.all {
      expect pick_at(tab, pointer, slate.rafter, along, up) == [slate.label]
    }
  }
}

test "any timber is picked on its wood or just under it, by mouse, or by finger once zoomed in" {
  set_time_limit(300s)
  (pointer, zooms) = each((Pointer.mouse, 0), (Pointer.finger, 1))
  tab = late_game(pointer, zooms)
  for up in [4.0, -11.0] {
    for timber in Timber.all {
      // Two thirds of the way down is clear of where timbers cross.
      expect pick_at(tab, pointer, timber, 0.67, up) == [timber.label]
    }
  }
}
