import test_tabs { BrowserTab, css, open_tab, wait }
import ../visit { on_phone, save_in_another_tab, saved, till }

with test_tabs

table Notice | words: Str                         | save: Str | till: Str {
  replayed   | "The rules have changed"           | `{"seed":1871,"edition":2,"moves":[{"order":{"place_bucket":10}},"open_doors"]}` | "£105"
  unreadable | "Your saved game couldn't be read" | `{"seed":5,"moves":["open_doors","x"],"edition":4}` | "£80"
}

fn expect_in_view(tab: BrowserTab, notice: Notice, width: Int, height: Int) {
  target = css("p", showing: notice.words)
  box = tab.bounding_box(target)
  expect box.x >= 0.0 and box.x + box.width <= F64(width)
  expect box.y >= 0.0 and box.y + box.height <= F64(height)

  // If anything is over a point, this either fails or has to scroll.
  for x in [8.0, box.width / 2.0, box.width - 8.0] {
    for y in [2.0, box.height / 2.0, box.height - 2.0] { tab.point_at(target, x, y) }
  }

  expect tab.bounding_box(target) == box
}

test "on a short phone screen, a notice about the save is in view when the page opens" {
  set_time_limit(120s)
  notice = each(Notice.replayed, Notice.unreadable)
  (width, height) = each((390, 664), (360, 640), (320, 568), (844, 390))
  tab = on_phone(width, height, save: notice.save)
  expect_in_view(tab, notice, width, height)
  expect till(tab) == notice.till
}

// The first is left in the morning, and the second ends in ruin, with the longest notice.
const old_morning = `{"seed":1871,"moves":["open_doors"],"has_news":true}`
const old_verdict = `{"seed":1871,"moves":[` + List.filled(25, `"open_doors"`).join(",") + `]}`

test "on any screen, a notice about the save is in view however far the page was scrolled" {
  set_time_limit(300s)
  (width, height) = each((320, 568), (568, 320), (895, 400), (932, 430), (1366, 768))
  tab = on_phone(width, height)
  for (notice, save) in [
    (Notice.replayed, Notice.replayed.save),
    (Notice.unreadable, Notice.unreadable.save),
    (Notice.replayed, old_morning),
    (Notice.replayed, old_verdict[..]),
  ] {
    // Another tab saves it, and then a reload goes back to the same place on the page.
    tab.scroll_by(css(".desk"), 0.0, 2000.0)
    save_in_another_tab(tab, save)
    expect_in_view(tab, notice, width, height)
    tab.reload()
    expect_in_view(tab, notice, width, height)
  }
}

test "a notice makes room for what's picked, but one that comes afterward is in view" {
  set_time_limit(120s)
  (first, next) = each((Notice.replayed, Notice.unreadable), (Notice.unreadable, Notice.replayed))
  tab = on_phone(568, 320, save: first.save)
  tab.tap("Swan")
  expect not tab.bounding_box(css(".save-notice")).overlaps(tab.bounding_box(css(".closer-look")))
  save_in_another_tab(tab, next.save)
  expect_in_view(tab, next, 568, 320)
}

test "a tab that missed a save shows its notice at the next move, and leaves it alone" {
  set_time_limit(180s)
  notice = each(Notice.replayed, Notice.unreadable)
  tab = open_tab("/")
  if each(false, true) { tab.click("Hire a porter") }
  save_in_another_tab(tab, notice.save, is_heard: false)
  tab.click(each("Hire a porter", "Open for the night"))
  expect saved(tab) == notice.save and tab.screen().contains(notice.words)
}

test "a new game doesn't replace a save whose notice came behind the question about it" {
  set_time_limit(120s)
  notice = each(Notice.replayed, Notice.unreadable)
  tab = open_tab("/")
  tab.click("New game")
  save_in_another_tab(tab, notice.save)
  tab.click("Start again")
  expect saved(tab) == notice.save and tab.screen().contains(notice.words)
  wait(1s)
  tab.click("New game")
  tab.click("Start again")
  expect saved(tab) != notice.save and not tab.screen().contains(notice.words)
}
