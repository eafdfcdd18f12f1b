// Keeps the second half of a double tap or click on a button from acting on anything else. Stet
// drops such a click by itself, but a slider, a field or a menu acts before there's a click.
//
// The browser reports each press in this order, and each step counts on the ones before it:
// 1. pointerdown decides whether it's a second half, by its time and place.
// 2. touchend, for a finger, is where a slider asks `is_stray` before it counts a tap.
// 3. mousedown, which a tap has too, brings the system's count of a mouse's clicks.
// 4. click is dropped if it's stray. Otherwise, on a button, it's the next first half.
import browser

const double_press_time = 500ms

// How many pixels a second press may land from the first.
const most_drift = 30.0

data ButtonClick { button: Element, x: F64, y: F64 }

// What the latest press is to the latest click on a button. A second half stays one for as long as
// it's down, even once the time for it has run out.
type Press =
  | no_click_yet
  | single(latest: ButtonClick)
  | second_half(of: ButtonClick, is_by_mouse: Bool)

var press = Press.no_click_yet

// This runs for as long as a press could be a second half.
action time_second_half() {
  restart if running

  await sleep(double_press_time)
}

// Whether this event comes from a second half that has landed on something else.
pub fn is_stray(event: Event) -> Bool {
  @press is :second_half(click, _) and not click.button.contains(event.target_element)
}

// These listeners capture, so they hear a press before any control does, even in a dialog.
pub fn drop_stray_presses() {
  window.on_pointerdown(event => hear_pointer_down(event), capture: true)
  window.on_mousedown(event => hear_mouse_down(event), capture: true)
  window.on_click(event => hear_click(event), capture: true)
}

fn hear_pointer_down(event: browser.PointerEvent) {
  click = match @press {
    :no_click_yet => return
    :single(it) | :second_half(it, _) => it
  }

  drift = (event.client_x - click.x).hypot(event.client_y - click.y)
  @press = if time_second_half.running and drift <= most_drift {
    :second_half(click, event.pointer_type == "mouse")
  } else {
    :single(click)
  }
}

fn hear_mouse_down(event: MouseEvent) {
  // The system counts a mouse's clicks in a row, at the speed that its owner has chosen.
  if @press is :second_half(click, true) and event.detail < 2 { @press = :single(click) }
  if is_stray(event) { event.prevent_default() }
}

fn hear_click(event: MouseEvent) {
  is_by_key = event.detail == 0
  if is_by_key { return }
  if is_stray(event) {
    event.prevent_default()
    event.stop_propagation()
  } else if event.target_element?.closest("button") is some(button) {
    @press = :single(ButtonClick { button, x: event.client_x, y: event.client_y })
    time_second_half()
  }
}
