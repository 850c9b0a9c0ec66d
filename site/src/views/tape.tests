// Setting an amount on the tape, and scrolling without setting it.
import random
import test_tabs { BrowserTab, css, open_blank_tab, open_tab }
import ../clerk { click_each, enter_adas_trousers, headline, shown }

with test_tabs

fn touch_screen(width: Int, height: Int) -> BrowserTab {
  tab = open_blank_tab()
  tab.add_touch_screen()
  tab.resize(width, height)
  tab.visit("/")
  enter_adas_trousers(tab)
  tab
}

// Scrolls the tape to the middle of the window, or as near as it goes.
fn show_tape(tab: BrowserTab) {
  tab.scroll_by(css("main"), 0.0, tab.bounding_box(css(".tape")).y - 400.0)
}

// How far along the tape the tick for so many inches is.
fn tick(tab: BrowserTab, inches: F64) -> F64 {
  tab.bounding_box(css(".tape")).width * (4.0 * inches - 0.5) / 24.0
}

// Puts a finger on the tape, and takes it through points that are measured from there.
fn stroke(tab: BrowserTab, inches: F64, path: [(F64, F64)]) {
  x = tick(tab, inches)
  top = tab.bounding_box(css(".tape")).y
  tab.finger_down(css(".tape"), x, 20.0)
  for (across, down) in path {
    scrolled = top - tab.bounding_box(css(".tape")).y
    tab.finger_move(css(".tape"), x + across, 20.0 + down + scrolled)
  }

  tab.finger_up()
}

test "the tape and its buttons set the amount, and stop at its ends" {
  tab = open_tab("/")
  click_each(tab, ["Waist: Too loose", "Waist: more"])
  expect shown(tab, "output") == [`1 1/4"`]
  tab.type("Waist: by how much", "24")
  expect shown(tab, "output") == [`6"`] and tab.is_disabled("Waist: more")
  tab.type("Waist: by how much", "2")
  tab.click("Waist: less")
  expect shown(tab, "output") == [`1/4"`] and tab.is_disabled("Waist: less")
}

test "a swipe that starts on the tape scrolls the page, and leaves Ada's hem as it was" {
  set_time_limit(120s)
  (width, height) = each((390, 800), (820, 1180), (1180, 820))
  tab = touch_screen(width, height)
  for button in ["Write the ticket", "Update ticket 1"] {
    for (inches, across, down) in [(3.25, 0.0, -150.0), (5.75, 0.0, -150.0), (3.25, 25.0, 150.0)] {
      show_tape(tab)
      before = tab.bounding_box(css(".tape")).y
      page = tab.bounding_box(css("body"))
      has_room = if down > 0.0 { page.y < -1.0 } else { page.y + page.height > F64(height) + 1.0 }
      stroke(tab, inches, [(across, down)])
      expect (tab.bounding_box(css(".tape")).y != before) == has_room
    }

    tab.click(button)
    expect shown(tab, ".ticket .pins strong") == [`1 1/2" up`]
    tab.click("Revise")
    tab.type("Phone", "555 0199")
  }
}

// A thumb's swipe, as points that are measured from its start. It may set off sideways.
fn random_swipe(room_below: F64, edit rng: random.Rng) -> List<(F64, F64)> {
  length = F64(40 + rng.below(160))
  down = if length < room_below and rng.below(2) == 0 { length } else { -length }
  across = down.abs() * (rng.float() - 0.5)
  if rng.below(3) == 0 { [(24.0, 0.0), (across, down)] } else { [(across, down)] }
}

test "scrolling never changes an interview, whatever it starts on" {
  set_time_limit(5m)
  (width, height) = each((390, 800), (1180, 820))
  var rng = random.new(width)
  tab = open_blank_tab()
  tab.add_touch_screen()
  tab.resize(width, height)
  tab.visit("/")
  click_each(tab, ["Waist: Too tight", "Sleeve length: Too long", "Lined"])
  tab.type("Waist: Center back seam", `1"`)
  interview = tab.stored(:tab, "interview")
  expect interview is not none

  (body, controls) = (css("body"), css("main :is(input, select, textarea, button)"))
  for at in 0..tab.bounding_boxes(controls).size {
    control = tab.bounding_boxes(controls)[at]
    top = tab.bounding_box(body).y
    x = control.x + control.width * rng.float()
    y = control.y + control.height / 2.0 - top
    tab.scroll_by(css("main"), 0.0, y + top - 400.0)
    tab.finger_down(body, x, y)
    start = tab.bounding_box(body).y
    for (across, down) in random_swipe(F64(height) - start - y, edit rng) {
      on_screen = (x + across).clamp(1.0, F64(width - 1))
      tab.finger_move(body, on_screen, y + down + start - tab.bounding_box(body).y)
    }

    tab.finger_up()
    expect tab.stored(:tab, "interview") == interview
  }
}

test "a tap on the tape sets it, and so does a sideways drag" {
  set_time_limit(120s)
  (width, height) = each((390, 800), (820, 1180), (1180, 820))
  tab = touch_screen(width, height)
  show_tape(tab)
  stroke(tab, 3.0, [])
  expect shown(tab, "output") == [`3"`]
  stroke(tab, 3.0, [(tick(tab, 2.0) - tick(tab, 3.0), 3.0)])
  expect shown(tab, "output") == [`2"`]
}

test "the mouse sets the tape while its button is down, and the keys go on from there" {
  set_time_limit(120s)
  tab = touch_screen(1280, 800)
  show_tape(tab)
  tab.point_at(css(".tape"), tick(tab, 3.0), 20.0)
  expect shown(tab, "output") == [`1 1/2"`]
  tab.pointer_down()
  expect shown(tab, "output") == [`3"`]
  for (inches, amount) in [(-0.25, `1/4"`), (7.0, `6"`), (2.0, `2"`)] {
    tab.point_at(css(".tape"), tick(tab, inches), 200.0)
    expect shown(tab, "output") == [amount]
  }

  tab.pointer_up()
  tab.point_at(css(".tape"), tick(tab, 5.0), 20.0)
  tab.press("right")
  expect shown(tab, "output") == [`2 1/4"`]
}

test "End and Home take the tape to its ends" {
  set_time_limit(120s)
  tab = touch_screen(1280, 800)
  tab.press_in("Leg length: by how much", "end")
  expect headline(tab) == "Ask the tailor"
  expect shown(tab, "output, .finding button, .sum, .total") == [`6"`, `Settle for 5"`]
  tab.press("home")
  expect headline(tab) == "Yes" and shown(tab, "output, .total") == [`1/4"`, "Total $14.00"]
}
