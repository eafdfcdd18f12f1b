// The sliders, and the way from a key, a mouse or a finger on one to a change.
import browser
import ./changes
import ./double_press { is_stray }
import ./drag
import ./scale { Scale }
import ./stopped
import ./terms { Wish }
import ./today
import ./wording { amount_text }

// One drag of a wish is one change, which is made as it's let go.
pub view WishSlider(wish: Wish, amount: i32, is_locked: Bool) {
  <Slider
    wish={wish}
    name={wish.label}
    amount={amount}
    is_locked={is_locked}
    on.set={changes.set_wish(wish, value)}
    on.move={
      drag.move_to(wish, value)
      stopped.note_if_past(:limit, wish, value)
    }
    on.let_go={if drag.end(wish) is some(dragged_to) { changes.set_wish(wish, dragged_to) }}
    on.call_off={drag.end(wish)}
  />
}

// How many pixels a finger has to move before it's a swipe or a drag, and no longer a tap.
const tap_distance = 8.0

// What's on a slider. The browser reports an amount as soon as a finger lands, but a resting finger
// may yet scroll, so that amount only counts if it's then lifted.
type Grip =
  | nothing
  | mouse
  | resting_finger(x: F64, y: F64, amount: i32)
  | dragging_finger
  | scrolling_finger

// A key or a tap sends `set`. A drag sends `move` for each amount on its way, and then `let_go`, or
// `call_off` if a second finger has landed on the slider.
pub view Slider(
  wish: Wish,
  name: Str,
  amount: i32,
  is_locked: Bool,
  on.set: i32,
  on.move: i32,
  on.let_go,
  on.call_off,
) {
  var grip = Grip.nothing
  live scale = Scale.for_wish(wish, today.day)

  // A finger begins here too, until its touchstart says what it is.
  action press() {
    restart if running

    @grip = :mouse

    // The slider hears its own pointer lift, unless it or the page has gone by then.
    await Window.wait_for(["mouseup", "pagehide"])
    await release()
  }

  fn release() {
    if @grip is :mouse { @grip = :nothing }
    if @grip is :scrolling_finger { await on.call_off() } else { await on.let_go() }
  }

  // The browser cancels a finger's pointer as it begins to scroll, which may be before the finger
  // has gone `tap_distance`, as on a page that's zoomed in.
  fn cancel() {
    await release()
    if @grip is not :nothing { @grip = :scrolling_finger }
  }

  action tap(slider: HTMLInputElement, tapped: i32) {
    queue if running

    finish_typing(slider)
    await next_draw()  // The field's handler only runs once this one waits.
    await on.set(tapped)
  }

  // A finger's pointer events end as a scroll begins, but it can still move the thumb after that.
  fn follow_fingers(slider: HTMLInputElement) {
    slider.on_touchstart(event => {
      // The browser won't let a touch be canceled if it lands while the page is still scrolling.
      @grip = if event.cancelable and event.target_touches is [touch] {
        :resting_finger(touch.client_x, touch.client_y, amount)
      } else {
        :scrolling_finger
      }
    })

    slider.on_touchmove(event => {
      :resting_finger(x, y, _) = @grip else return
      touch = event.target_touches.first() else return
      (across, down) = ((touch.client_x - x).abs(), (touch.client_y - y).abs())
      if across.hypot(down) < tap_distance { return }
      @grip = if across > down { :dragging_finger } else { :scrolling_finger }
      if @grip is :dragging_finger { finish_typing(slider) }
    })

    slider.on_touchend(event => {
      if @grip is :resting_finger(_, _, tapped) and not is_stray(event) { tap(slider, tapped) }
      @grip = :nothing
    })

    slider.on_touchcancel(_ => @grip = :nothing)
  }

  <input
    type="range"
    aria-label={name}
    aria-valuetext={amount_text(wish, amount, today.day)}
    min={@scale.low}
    max={@scale.high}
    step={@scale.step}
    disabled={is_locked}
    value={amount}
    on.mount={follow_fingers(element)}
    on.pointerdown={if event.button == 0 { press() }}
    on.pointerup={await release()}
    on.pointercancel={await cancel()}
    on.input={match @grip {
      :nothing => on.set(value)
      :mouse | :dragging_finger => on.move(value)
      :resting_finger(x, y, _) => @grip = :resting_finger(x, y, value)
      :scrolling_finger => {}
    }}
  />
}

// A field reports what was typed once it loses the focus, which a mouse takes and a finger doesn't.
fn finish_typing(slider: HTMLInputElement) {
  slider.focus(focus_visible: false, prevent_scroll: true)
}
