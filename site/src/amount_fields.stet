// The controls that a wish and its limit both have.
import ./dollars { Dollars }
import ./scale { Scale }
import ./state
import ./terms { Wish }
import ./wording { amount_text }

pub view AmountSlider(
  wish: Wish,
  name: Str,
  scale: Scale,
  amount: Int,
  is_locked: Bool,
  on.set: Int,
  ...input,
) {
  <input
    ...
    type="range"
    aria-label={name}
    aria-valuetext={amount_text(wish, amount, state.today)}
    min={scale.low}
    max={scale.high}
    step={scale.step}
    disabled={is_locked}
    value={amount}
    on.input={on.set(value)}
  />
}

// The wishes that have a unit here have too many steps to hit exactly on a slider, so they can also
// be typed.
table typed_unit(wish: Wish) -> Str? {
  :rent    => "$/mo"
  :area    => "sq ft"
  :commute => "min"
  else     => none
}

pub view AmountField(wish: Wish, name: Str, amount: Int, is_locked: Bool, on.set: Int) {
  if typed_unit(wish) is some(unit) {
    <span class="amount">
      label = "{name} in {unit}"
      if wish == :rent {
        <input
          inputmode="numeric"
          aria-label={label}
          disabled={is_locked}
          value={Dollars { amount }}
          on.change={on.set(value.amount)}
        />
      } else {
        <input
          inputmode="numeric"
          aria-label={label}
          disabled={is_locked}
          value={amount}
          on.change={on.set(value)}
        />
      }
      <small>{unit}</small>
    </span>
  } else {
    <span class="amount">{amount_text(wish, amount, state.today)}</span>
  }
}
