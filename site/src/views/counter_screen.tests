import test_tabs { BoundingBox, css, open_tab }
import ../clerk { shown }

with test_tabs

fn is_between(part: BoundingBox, top: F64, bottom: F64) -> Bool {
  top <= part.y and part.y + part.height <= bottom
}

test "scrolling the page to its end shows the quote's last line" {
  set_time_limit(120s)
  tab = open_tab("/")
  tab.resize(1280, 800)
  tab.click("A jacket that won't button")
  tab.scroll_by(css(".interview"), 0.0, 9000.0)
  expect shown(tab, ".total") == ["Total $127.00"]
  expect is_between(tab.bounding_box(css(".total")), 0.0, 800.0)
}
