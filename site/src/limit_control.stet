import icons { Icon }
import ./amount_field { AmountField }
import ./changes
import ./slider { Slider }
import ./state
import ./stopped { Obstacle }
import ./terms { Wish }

pub view LimitControl(wish: Wish, is_locked: Bool) {
  live limit = state.search.limits.at(wish)
  live name = "{wish.label} limit"

  <div class="limit" class.set={@limit is not none}>
    <div class="top">
      if @limit is some(limit) {
        <span class="name">"Limit"</span>
        <AmountField
          wish={wish}
          name={@name}
          amount={limit}
          is_locked={is_locked}
          on.set={changes.set_limit(wish, value)}
        />
      }
      <LimitButton wish={wish} has_limit={@limit is not none} is_locked={is_locked}/>
    </div>
    if @limit is some(limit) {
      // A limit has no bargains to lose on its way, so each step of its drag is saved at once.
      <Slider
        wish={wish}
        name={@name}
        amount={limit}
        is_locked={is_locked}
        on.set={changes.set_limit(wish, value)}
        on.move={changes.set_limit(wish, value)}
      />
      <p class="stopped" role="status">
        if stopped.obstacle_for(wish) is some(obstacle) { {reason(obstacle)} }
      </p>
    }
  </div>
}

// One button both adds and removes the limit, so that it keeps the focus.
view LimitButton(wish: Wish, has_limit: Bool, is_locked: Bool) {
  verb = if has_limit { "Remove" } else { "Add" }

  <button
    class="ghost"
    aria-label="{verb} limit on {wish.noun()}"
    disabled={is_locked}
    on.click={changes.toggle_limit(wish)}
  >
    <Icon name={if has_limit { icons.x } else { icons.plus }}/>
    if not has_limit { "Add limit" }
  </button>
}

table reason(obstacle: Obstacle) -> Str {
  :limit => "Stopped at your limit."
  :wish  => "A limit can’t be stricter than its wish."
}
