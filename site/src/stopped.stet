// Why the latest change by hand stopped short, for the line under a limit.
import ./state
import ./terms { Wish }

// A wish stops at its limit, and a limit stops at its wish.
pub type Obstacle = limit | wish

data Stop { wish: Wish, obstacle: Obstacle, amount: i32 }

var latest: Stop? = none

// What stopped this wish or its limit, unless another tab has since moved either amount.
pub fn obstacle_for(wish: Wish) -> Obstacle? {
  stop = try @latest
  is_still_there =
    state.search.wishes.at(wish) == stop.amount and state.search.limits.at(wish) == stop.amount
  if stop.wish == wish and is_still_there { stop.obstacle } else { none }
}

// Call this once the amount has been set. It takes the amount as it was asked for, before that was
// brought onto its scale, since the obstacle may be at the scale's very end. With a rent limit of
// $3,700, a typed $5,000 becomes $3,700, which passes no limit, but the renter is still told why.
pub fn note_if_past(obstacle: Obstacle, wish: Wish, asked: Int) {
  amount = state.search.wishes.at(wish)
  is_past = match obstacle {
    :limit => state.search.limits.rule_out(wish, asked)
    :wish => wish.is_looser(amount, asked)
  }

  @latest = if is_past { Stop { wish, obstacle, amount } } else { none }
}

pub fn forget() { @latest = none }
