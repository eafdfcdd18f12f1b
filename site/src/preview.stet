// Which bargain the renter is looking at. Each var holds a whole bargain, so it lapses by itself
// when that's no longer on offer.
import ./bargain { Bargain }
import ./state

// The bargain whose homes are spread out in the list.
pub var opened: Bargain? = none

pub fn toggle(offer: Bargain) {
  @opened = if @opened == offer { none } else { offer }
}
