import icons { Icon }
import ./advice { Stretch, smallest_stretch, unlocking_gain }
import ./changes
import ./deciding_button { DecidingButton }
import ./limits { Limits }
import ./state
import ./terms { Wish }
import ./today
import ./wording { amount_text, homes_text }

// Says so when no bargain can reach the goal, and what each lock and limit costs. Unlocking and
// stretching are left to the renter.
pub view AdvicePanel() {
  live has_locks = not state.search.locks.is_empty()
  live has_limits = state.search.limits != Limits {}

  if state.too_few_left is some(possible) {
    <section id="advice" aria-labelledby="advice-title">
      <h2 id="advice-title">
        {cause(@has_locks, @has_limits)}
        if possible == 0 { " rule out every home" } else { " leave only {homes_text(possible)}" }
      </h2>
      <p class="muted">
        if @has_locks {
          "No bargain will touch a locked wish. If one could bend after all, unlock it. "
        }
        if @has_limits { "No bargain will pass a limit unless you stretch it." }
      </p>
      <ul>
        for wish in Wish.all {
          if state.search.locks.has(wish) {
            <li>
              <UnlockButton wish={wish}/>
              <Gain count={unlocking_gain(state.homes, state.search, wish)}/>
            </li>
          } else if state.search.limits.at(wish) is not none {
            <StretchRow wish={wish}/>
          }
        }
      </ul>
    </section>
  }
}

table cause(has_locks: Bool, has_limits: Bool) -> Str {
  _     | false => "Your locks"
  false | true  => "Your limits"
  true  | true  => "Your locks and limits"
}

view Gain(count: Int) {
  <span class.muted={count == 0}>
    if count == 0 { "wouldn’t help by itself" } else { "brings {homes_text(count)} within reach" }
  </span>
}

view UnlockButton(wish: Wish) {
  <DecidingButton class="small" on.decide={changes.toggle_lock(wish)}>
    <Icon name={icons.lock_open}/>"Unlock {wish.noun()}"
  </DecidingButton>
}

view StretchRow(wish: Wish) {
  <li>
    if smallest_stretch(state.homes, state.search, wish) is some(stretch) {
      // The key makes the next stretch another button, which a double click then won't press.
      <StretchButton stretch={stretch} key={stretch.to}/>
      <Gain count={stretch.gain}/>
    } else {
      <span class="muted">"Stretching {wish.noun()} " <Gain count={0}/></span>
    }
  </li>
}

view StretchButton(stretch: Stretch) {
  amount = amount_text(stretch.wish, stretch.to, today.day)

  <DecidingButton class="small" on.decide={changes.stretch(stretch)}>
    <Icon name={icons.move_horizontal}/>"Stretch {stretch.wish.noun()} to {amount}"
  </DecidingButton>
}
