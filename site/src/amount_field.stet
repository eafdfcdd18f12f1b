// The amount of a wish or of its limit, which can be typed for some wishes.
import ./dollars { Dollars }
import ./terms { Wish }
import ./today
import ./wording { amount_text }

// The wishes that have a unit here have too many steps to hit exactly on a slider, so they can also
// be typed.
table typed_unit(wish: Wish) -> Str? {
  :rent    => "$/mo"
  :area    => "sq ft"
  :commute => "min"
  else     => none
}

pub view AmountField(wish: Wish, name: Str, amount: Int, is_locked: Bool, on.set: Int) {
  if typed_unit(wish) is some(unit) {
    // An input reads what's typed by its value's type, so one type can't serve both. Dollars allows
    // a dollar sign, and an Int reads a comma as the browser's language does.
    if wish == :rent {
      <NumberInput
        name={name}
        unit={unit}
        disabled={is_locked}
        value={Dollars { amount }}
        on.change={on.set(value.amount)}
      />
    } else {
      <NumberInput
        name={name}
        unit={unit}
        disabled={is_locked}
        value={amount}
        on.change={on.set(value)}
      />
    }
  } else {
    <span class="amount">{amount_text(wish, amount, today.day)}</span>
  }
}

view NumberInput(name: Str, unit: Str, ...input) {
  <span class="amount">
    <input ... inputmode="numeric" aria-label="{name} in {unit}"/>
    <small>{unit}</small>
  </span>
}
