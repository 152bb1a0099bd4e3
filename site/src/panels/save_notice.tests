import test_tabs { BrowserTab, css }
import ../visit { on_phone, till }

with test_tabs

table Notice | words: Str                         | save: Str | till: Str {
  replayed   | "The rules have changed"           | `{"seed":1871,"edition":2,"moves":[{"order":{"place_bucket":10}},"open_doors"]}` | "£105"
  unreadable | "Your saved game couldn't be read" | `{"seed":5,"moves":["open_doors","x"],"edition":4}` | "£80"
}

fn expect_in_view(tab: BrowserTab, notice: Notice, width: Int, height: Int) {
  target = css("p", showing: notice.words)
  box = tab.bounding_box(target)
  expect box.x >= 0.0 and box.x + box.width <= F64(width)
  expect box.y >= 0.0 and box.y + box.height <= F64(height)

  // If anything is over a point, this either fails or has to scroll.
  for x in [8.0, box.width / 2.0, box.width - 8.0] {
    for y in [2.0, box.height / 2.0, box.height - 2.0] { tab.point_at(target, x, y) }
  }

  expect tab.bounding_box(target) == box
}

test "on a short phone screen, a notice about the save is in view when the page opens" {
  set_time_limit(120s)
  notice = each(Notice.replayed, Notice.unreadable)
  (width, height) = each((390, 664), (360, 640), (320, 568), (844, 390))
  tab = on_phone(width, height, save: notice.save)
  expect_in_view(tab, notice, width, height)
  expect till(tab) == notice.till
}
