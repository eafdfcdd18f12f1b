import icons { Icon }
import ./amount_field { AmountField }
import ./changes
import ./city { Workplace }
import ./histogram { Histogram }
import ./limit_control { LimitControl }
import ./preview
import ./scale { Scale }
import ./slider { WishSlider }
import ./state
import ./terms { Wish }
import ./today
import ./wording { amount_text }

pub view WishPanel() {
  <section class="wishes" aria-label="Your wishes">
    <header>
      <h2>"Your wishes"</h2>
      <p class="muted">"Lock the ones that you can’t give up."</p>
    </header>
    for wish in Wish.all { <WishControl wish={wish}/> }
  </section>
}

view WishControl(wish: Wish) {
  live amount = state.search.wishes.at(wish)
  live is_locked = state.search.locks.has(wish)
  live scale = Scale.for_wish(wish, today.day)

  <div class="wish wish-{wish.name}" class.locked={@is_locked}>
    <div class="top">
      <span class="name">
        {wish.label}
        if preview.bargain is some(offer) and offer.concessions().has(wish) {
          <small class="previewed">"→ {amount_text(wish, offer.to.at(wish), today.day)}"</small>
        } else if wish == :move_in and state.has_date_passed {
          <small class="passed">"has passed"</small>
        } else {
          <small>{bound_words(wish)}</small>
        }
      </span>
      <WishField wish={wish} amount={@amount} is_locked={@is_locked}/>
      <LockButton wish={wish} is_locked={@is_locked}/>
    </div>
    <Histogram wish={wish} scale={@scale}/>
    <div class="track">
      if state.search.limits.at(wish) is some(limit) {
        <span class="mark" style.--at={@scale.fraction(limit)}></span>
      }
      <WishSlider wish={wish} amount={@amount} is_locked={@is_locked}/>
    </div>
    <LimitControl wish={wish} is_locked={@is_locked}/>
    if wish == :commute { <WorkplaceChoice/> }
  </div>
}

view LockButton(wish: Wish, is_locked: Bool) {
  <button
    class="lock icon ghost"
    aria-label="Lock {wish.noun()}"
    aria-pressed={is_locked}
    on.click={changes.toggle_lock(wish)}
  >
    <Icon name={if is_locked { icons.lock } else { icons.lock_open }}/>
  </button>
}

table bound_words(wish: Wish) -> Str {
  :rent or :commute        => "at most"
  :rooms or :area or :pets => "at least"
  :move_in                 => "at the latest"
}

// This is a view of its own so that app.stet can name it as one of the few that may set a wish.
// Naming WishControl there would let every control inside it do that.
view WishField(wish: Wish, amount: Int, is_locked: Bool) {
  <AmountField
    wish={wish}
    name={wish.label}
    amount={amount}
    is_locked={is_locked}
    on.set={changes.set_wish(wish, value)}
  />
}

view WorkplaceChoice() {
  <select aria-label="Workplace" value={state.workplace} on.change={changes.set_workplace(value)}>
    for workplace in Workplace.all {
      <option value={workplace.name}>"To {workplace.label}"</option>
    }
  </select>
}
