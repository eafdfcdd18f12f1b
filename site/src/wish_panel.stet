import icons { Icon }
import ./city { Workplace }
import ./dollars { Dollars }
import ./histogram { Histogram }
import ./preview
import ./scale { Scale }
import ./state
import ./terms { Wish }
import ./wording { amount_text }

pub view WishPanel() {
  <section class="wishes" aria-label="Your wishes">
    <header>
      <h2>"Your wishes"</h2>
      <p class="muted">"Lock the ones that you can’t give up."</p>
    </header>
    for wish in Wish.all { <WishControl wish={wish}/> }
  </section>
}

view WishControl(wish: Wish) {
  live amount = state.search.wishes.at(wish)
  live is_locked = state.search.locks.has(wish)
  live scale = Scale.for_wish(wish, state.today)

  <div class="wish wish-{wish.name}" class.locked={@is_locked}>
    <div class="top">
      <span class="name">
        {wish.label}
        if preview.bargain is some(offer) and offer.concessions().has(wish) {
          <small class="stretch">"→ {amount_text(wish, offer.to.at(wish), state.today)}"</small>
        } else if wish == :move_in and state.has_date_passed {
          <small class="passed">"has passed"</small>
        } else {
          <small>{bound_words(wish)}</small>
        }
      </span>
      <Amount wish={wish} amount={@amount} is_locked={@is_locked}/>
      <LockButton wish={wish} is_locked={@is_locked}/>
    </div>
    <Histogram wish={wish} scale={@scale}/>
    <Slider wish={wish} scale={@scale} amount={@amount} is_locked={@is_locked}/>
    if wish == :commute { <WorkplaceChoice/> }
  </div>
}

view LockButton(wish: Wish, is_locked: Bool) {
  <button
    class="lock icon ghost"
    aria-label="Lock {wish.label.lower_ascii()}"
    aria-pressed={is_locked}
    on.click={state.toggle_lock(wish)}
  >
    <Icon name={if is_locked { icons.lock } else { icons.lock_open }}/>
  </button>
}

view Slider(wish: Wish, scale: Scale, amount: Int, is_locked: Bool) {
  <input
    type="range"
    aria-label={wish.label}
    aria-valuetext={amount_text(wish, amount, state.today)}
    min={scale.low}
    max={scale.high}
    step={scale.step}
    disabled={is_locked}
    value={amount}
    on.input={state.set_wish(wish, value)}
  />
}

table bound_words(wish: Wish) -> Str {
  :rent or :commute        => "at most"
  :rooms or :area or :pets => "at least"
  :move_in                 => "at the latest"
}

// The wishes that have a unit here have too many steps to hit exactly on a slider, so they can also
// be typed.
table typed_unit(wish: Wish) -> Str? {
  :rent    => "$/mo"
  :area    => "sq ft"
  :commute => "min"
  else     => none
}

view Amount(wish: Wish, amount: Int, is_locked: Bool) {
  if typed_unit(wish) is some(unit) {
    <span class="amount">
      label = "{wish.label} in {unit}"
      if wish == :rent {
        <input
          inputmode="numeric"
          aria-label={label}
          disabled={is_locked}
          value={Dollars { amount }}
          on.change={state.set_wish(wish, value.amount)}
        />
      } else {
        <input
          inputmode="numeric"
          aria-label={label}
          disabled={is_locked}
          value={amount}
          on.change={state.set_wish(wish, value)}
        />
      }
      <small>{unit}</small>
    </span>
  } else {
    <span class="amount">{amount_text(wish, amount, state.today)}</span>
  }
}

view WorkplaceChoice() {
  <select aria-label="Workplace" value={state.workplace} on.change={state.set_workplace(value)}>
    for workplace in Workplace.all {
      <option value={workplace.name}>"To {workplace.label}"</option>
    }
  </select>
}
