import test_tabs { BoundingBox, css, open_tab }
import ../clerk { shown }

with test_tabs

fn is_between(part: BoundingBox, top: F64, bottom: F64) -> Bool {
  top <= part.y and part.y + part.height <= bottom
}

test "scrolling the page to its end shows the quote's last line" {
  set_time_limit(120s)
  tab = open_tab("/")
  tab.resize(1280, 800)
  tab.click("A jacket that won't button")
  tab.scroll_by(css(".interview"), 0.0, 9000.0)
  expect shown(tab, ".total") == ["Total $127.00"]
  expect is_between(tab.bounding_box(css(".total")), 0.0, 800.0)
}

test "in any window, scrolling the page brings each line of the answer into view" {
  set_time_limit(120s)
  (width, height) = each((1280, 800), (1024, 600), (1920, 1080), (800, 1100), (360, 740))
  lines = css(".result :is(.tag, h3, li, .piecing, .total)")
  tab = open_tab("/")
  tab.resize(width, height)
  tab.click("A jacket that won't button")
  tab.scroll_by(css(".interview"), 0.0, -9000.0)

  var seen = Set<Int>()
  loop {
    (panel, headline) = (tab.bounding_box(css(".result")), tab.bounding_box(css(".headline")))
    top = max(0.0, headline.y + headline.height)
    bottom = min(F64(height), panel.y + panel.height)
    for at, line in tab.bounding_boxes(lines) {
      if is_between(line, top, bottom) { _ = seen.add(at) }
    }

    before = tab.bounding_box(css("main")).y
    tab.scroll_by(css("main"), 0.0, F64(height) / 2.0)
    if tab.bounding_box(css("main")).y == before { break }
  }

  expect seen.size == tab.count(lines)
}
