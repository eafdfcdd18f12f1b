import icons { Icon }
import ./state
import ./terms { Wish }
import ./verdict { DecidingButton }
import ./wording { homes_text }

// Says so when no bargain can reach the goal, and what each lock costs. Unlocking is left to the
// renter.
pub view LockAdvice() {
  live locks = state.search.locks
  live possible = count_possible(@locks)

  if @possible < state.goal {
    <section id="advice" aria-labelledby="advice-title">
      <h2 id="advice-title">
        if @possible == 0 {
          "Your locks rule out every home"
        } else {
          "Your locks leave only {homes_text(@possible)}"
        }
      </h2>
      <p class="muted">
        "No bargain will touch a locked wish. If one could bend after all, unlock it."
      </p>
      <ul>
        for wish in Wish.all if @locks.has(wish) {
          gain = count_possible(@locks.filter(other => other != wish)) - @possible
          <li>
            <UnlockButton wish={wish}/>
            <span class.muted={gain == 0}>
              if gain == 0 {
                "wouldn’t help by itself"
              } else {
                "brings {homes_text(gain)} within reach"
              }
            </span>
          </li>
        }
      </ul>
    </section>
  }
}

view UnlockButton(wish: Wish) {
  <DecidingButton class="small" on.decide={state.toggle_lock(wish)}>
    <Icon name={icons.lock_open}/>"Unlock {wish.label.lower_ascii()}"
  </DecidingButton>
}

// How many homes would match if every other wish were given up.
fn count_possible(locks: [Wish]) -> Int {
  state.homes.count(home => state.search.wishes.can_reach(home.terms, locks))
}
