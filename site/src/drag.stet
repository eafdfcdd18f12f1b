// The wishes that are being dragged. The page follows a drag, but only saves it once it's let go,
// so that it's one change. slider.stet says when one moves and ends.
import ./renter { Renter }
import ./save
import ./terms { Wish }

// Two fingers can drag two wishes at once.
var amounts = Map<Wish, i32>()

// What would be saved if they were let go now. It follows whatever another tab saves meanwhile.
pub live renter = if @amounts.is_empty() {
  save.renter
} else {
  as_if_let_go(save.renter, @amounts)
}

fn as_if_let_go(saved: Renter, amounts: Map<Wish, i32>) -> Renter {
  var dragged = saved
  for wish, amount in amounts { dragged.search.set(wish, amount) }
  dragged
}

pub fn move_to(wish: Wish, amount: i32) { @amounts[wish] = amount }

// Returns where the wish had been dragged to, if anywhere.
pub fn end(wish: Wish) -> ignorable i32? { @amounts.swap_remove(wish) }
