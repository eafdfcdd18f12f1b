// The amount of a wish or of its limit, which can be typed for some wishes.
import ./dollars { Dollars }
import ./terms { Wish }
import ./today
import ./wording { amount_text }

// The wishes that have a unit here have too many steps to hit exactly on a slider, so they can also
// be typed.
table typed_unit(wish: Wish) -> Str? {
  :rent    => "$/mo"
  :area    => "sq ft"
  :commute => "min"
  else     => none
}

pub view AmountField(wish: Wish, name: Str, amount: Int, is_locked: Bool, on.set: Int) {
  if typed_unit(wish) is some(unit) {
    <span class="amount">
      label = "{name} in {unit}"
      if wish == :rent {
        <input
          inputmode="numeric"
          aria-label={label}
          disabled={is_locked}
          value={Dollars { amount }}
          on.change={on.set(value.amount)}
        />
      } else {
        <input
          inputmode="numeric"
          aria-label={label}
          disabled={is_locked}
          value={amount}
          on.change={on.set(value)}
        />
      }
      <small>{unit}</small>
    </span>
  } else {
    <span class="amount">{amount_text(wish, amount, today.day)}</span>
  }
}
