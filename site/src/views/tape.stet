// A tape measure that sets an amount. A browser's slider jumps to a finger as soon as it lands,
// even to scroll, so here the slider only takes the keys, and the tape follows the pointer itself.
import page
import ../rules/length { max_quarters, quarter_inches }

// A finger that strays fewer pixels than this hasn't shown which way it's going.
const wobble = 12.0

// `before` is the amount when the pointer went down.
data Press { pointer: Int, x: F64, y: F64, before: Int, is_dragging: Bool = false }

pub view Tape(label: Str, quarters: Int, on.set: Int) {
  var id = page.uuid()
  var press: Press? = none

  fn set_at(event: PointerEvent) {
    cell = (event.x / event.width * F64(max_quarters)).floor()
    on.set(1 + cell.to_int_clamped(0, max_quarters - 1))
  }

  fn begin(event: PointerEvent) {
    if event.button != 0 { return }
    @press = Press { pointer: event.id, x: event.client_x, y: event.client_y, before: quarters }
    follow(event)
  }

  // A swipe up or down may set off sideways, so it's judged by all the way that it has come.
  fn follow(event: PointerEvent) {
    held = copy @press else return
    if event.id != held.pointer { return }
    (across, down) = ((event.client_x - held.x).abs(), (event.client_y - held.y).abs())
    can_scroll = event.touch or event.pen
    if can_scroll and down > max(across, wobble) {
      take_back()
    } else if not can_scroll or held.is_dragging or across > wobble {
      @press = Press { ..held, is_dragging: true }
      set_at(event)
    }
  }

  fn take_back() {
    if @press is some(held) and held.is_dragging { on.set(held.before) }
  }

  // The browser tells a tap from a touch that stops a scroll, and only sends a click for a tap.
  <div
    class="tape"
    on.pointerdown={begin(event)}
    on.pointermove={follow(event)}
    on.pointerup={@press = none}
    on.pointercancel={
      take_back()
      @press = none
    }
    on.mousedown.prevent={Window.focus("tape-{@id}")}
    on.click={if event.click_count > 0 { set_at(event) }}
  >
    <div class="numbers" aria-hidden="true">
      for number in 1..=max_quarters / 4 {
        <span style.grid-column="{number * 4}">"{number}"</span>
      }
    </div>
    <input
      type="range"
      id="tape-{@id}"
      min="1"
      max={max_quarters}
      aria-label={label}
      aria-valuetext={quarter_inches(quarters)}
      value={quarters}
      on.input={on.set(value)}
    />
  </div>
}
