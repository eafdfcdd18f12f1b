// Which bargain and which home the renter is looking at.
import ./bargain { Bargain }
import ./prospect { prospect_of }
import ./state

// The bargain whose homes are spread out in the list.
pub var opened: Bargain? = none

// The home that's picked on the map, and what it would take to have it.
var picked_id: Int? = none
pub live picked = @picked_id.map(id => state.homes[id])
pub live prospect = @picked.map(home => prospect_of(home, state.homes, state.search))

// The bargain and the home that the pointer or the focus is on.
var pointed: Bargain? = none
var pointed_id: Int? = none

// The listed bargains, and the picked home's.
live all_bargains = state.bargains + if @prospect is some(:on_offer(offer)) { [offer] } else { [] }

// The bargain to show on the map and the sliders. It's never one that's no longer on offer, and an
// opened one has to be in the list, where it can be closed.
pub live bargain = @all_bargains.first_where(offer => offer == @pointed)
  else state.bargains.first_where(offer => offer == @opened)

// The home to mark on the map. A card that goes while it has the focus doesn't say so.
pub live home_id = @homes_with_cards.first_where(home => home.id == @pointed_id)?.id
live homes_with_cards = state.matches + (@bargain?.added else [])

pub fn toggle(offer: Bargain) {
  @opened = if @opened == offer { none } else { offer }
}

pub fn pick(id: Int?) {
  @picked_id = id
  @pointed_id = none
}

pub fn point_at(take offer: Bargain?) { @pointed = offer }

pub fn point_at_home(id: Int?) { @pointed_id = id }
