// The controls that a wish and its limit both have.
import browser
import ./dollars { Dollars }
import ./double_press { is_stray }
import ./scale { Scale }
import ./terms { Wish }
import ./today
import ./wording { amount_text }

// How many pixels a finger has to move before it's a swipe or a drag, and no longer a tap.
const tap_distance = 8.0

// What the finger on a slider is doing. The browser reports an amount as soon as one lands, but a
// resting finger may yet scroll, so that amount only counts if it's then lifted.
type Finger = absent | resting(x: F64, y: F64, amount: Int) | dragging | scrolling

// A field reports what was typed once it loses the focus, which a mouse takes and a finger doesn't.
fn finish_typing(slider: HTMLInputElement) {
  slider.focus(focus_visible: false, prevent_scroll: true)
}

pub view AmountSlider(
  wish: Wish,
  name: Str,
  scale: Scale,
  amount: Int,
  is_locked: Bool,
  on.set: Int,
  ...input,
) {
  var finger = Finger.absent

  action tap(slider: HTMLInputElement, tapped: Int) {
    queue if running

    finish_typing(slider)
    await next_draw()  // The field's handler only runs once this one waits.
    await on.set(tapped)
  }

  // A finger's pointer events end as a scroll begins, but it can still move the thumb after that.
  fn follow_fingers(slider: HTMLInputElement) {
    slider.on_touchstart(event => {
      // The browser won't let a touch be canceled if it lands while the page is still scrolling.
      @finger = if event.cancelable and event.target_touches is [touch] {
        :resting(touch.client_x, touch.client_y, amount)
      } else {
        :scrolling
      }
    })

    slider.on_touchmove(event => {
      :resting(x, y, _) = @finger else return
      touch = event.target_touches.first() else return
      (across, down) = ((touch.client_x - x).abs(), (touch.client_y - y).abs())
      if across.hypot(down) < tap_distance { return }
      @finger = if across > down { :dragging } else { :scrolling }
      if @finger is :dragging { finish_typing(slider) }
    })

    // The browser may begin to scroll sooner, as it does on a page that's zoomed in.
    slider.on_pointercancel(_ => if @finger is not :absent { @finger = :scrolling })
    slider.on_touchend(event => {
      if @finger is :resting(_, _, tapped) and not is_stray(event) { tap(slider, tapped) }
      @finger = :absent
    })

    slider.on_touchcancel(_ => @finger = :absent)
  }

  <input
    ...
    type="range"
    aria-label={name}
    aria-valuetext={amount_text(wish, amount, today.day)}
    min={scale.low}
    max={scale.high}
    step={scale.step}
    disabled={is_locked}
    value={amount}
    on.mount={follow_fingers(element)}
    on.input={match @finger {
      :absent | :dragging => on.set(value)
      :resting(x, y, _) => @finger = :resting(x, y, value)
      :scrolling => {}
    }}
  />
}

// The wishes that have a unit here have too many steps to hit exactly on a slider, so they can also
// be typed.
table typed_unit(wish: Wish) -> Str? {
  :rent    => "$/mo"
  :area    => "sq ft"
  :commute => "min"
  else     => none
}

pub view AmountField(wish: Wish, name: Str, amount: Int, is_locked: Bool, on.set: Int) {
  if typed_unit(wish) is some(unit) {
    <span class="amount">
      label = "{name} in {unit}"
      if wish == :rent {
        <input
          inputmode="numeric"
          aria-label={label}
          disabled={is_locked}
          value={Dollars { amount }}
          on.change={on.set(value.amount)}
        />
      } else {
        <input
          inputmode="numeric"
          aria-label={label}
          disabled={is_locked}
          value={amount}
          on.change={on.set(value)}
        />
      }
      <small>{unit}</small>
    </span>
  } else {
    <span class="amount">{amount_text(wish, amount, today.day)}</span>
  }
}
