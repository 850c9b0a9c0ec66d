import random
import test_tabs { css, open_blank_tab }
import ../clerk { click_each }

with test_tabs

// A thumb's swipe, as points that are measured from its start. It may set off sideways.
fn random_swipe(room_below: F64, edit rng: random.Rng) -> List<(F64, F64)> {
  length = F64(40 + rng.below(160))
  down = if length < room_below and rng.below(2) == 0 { length } else { -length }
  across = down.abs() * (rng.float() - 0.5)
  if rng.below(3) == 0 { [(24.0, 0.0), (across, down)] } else { [(across, down)] }
}

test "scrolling never changes an interview, whatever it starts on" {
  set_time_limit(5m)
  (width, height) = each((390, 800), (1180, 820))
  var rng = random.new(width)
  tab = open_blank_tab()
  tab.add_touch_screen()
  tab.resize(width, height)
  tab.visit("/")
  click_each(tab, ["Waist: Too tight", "Sleeve length: Too long", "Lined"])
  tab.type("Waist: Center back seam", `1"`)
  interview = tab.stored(:tab, "interview")
  expect interview is not none

  (body, controls) = (css("body"), css("main :is(input, select, textarea, button)"))
  for at in 0..tab.bounding_boxes(controls).size {
    control = tab.bounding_boxes(controls)[at]
    top = tab.bounding_box(body).y
    x = control.x + control.width * rng.float()
    y = control.y + control.height / 2.0 - top
    tab.scroll_by(css("main"), 0.0, y + top - 400.0)
    tab.finger_down(body, x, y)
    start = tab.bounding_box(body).y
    for (across, down) in random_swipe(F64(height) - start - y, edit rng) {
      on_screen = (x + across).clamp(1.0, F64(width - 1))
      tab.finger_move(body, on_screen, y + down + start - tab.bounding_box(body).y)
    }

    tab.finger_up()
    expect tab.stored(:tab, "interview") == interview
  }
}
