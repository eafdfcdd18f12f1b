// Which bargain and which home the renter is looking at.
import ./bargain { Bargain }
import ./state

// The bargain whose homes are spread out in the list.
pub var opened: Bargain? = none

// The bargain and the home that the pointer is on.
var pointed: Bargain? = none
pub var home_id: Int? = none

// The bargain to show on the map and the sliders. It's never one that's no longer on offer.
pub live bargain = state.bargains.first_where(offer => offer == @pointed)
  else state.bargains.first_where(offer => offer == @opened)

pub fn toggle(offer: Bargain) {
  @opened = if @opened == offer { none } else { offer }
}

pub fn point_at(take offer: Bargain?) { @pointed = offer }

pub fn point_at_home(id: Int?) { @home_id = id }
