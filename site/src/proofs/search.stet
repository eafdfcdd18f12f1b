// Why a change by hand keeps the deals in a chain, and keeps the way back.
part of search

proof fn deals_left_lead_on(deals: [Deal], wishes: Terms, wish: Wish, amount: i32) {
  require every deal in deals { wishes.admits(deal.from) }
  require every later in 0..deals.size {
    every earlier in 0..later { deals[later].from.admits(deals[earlier].from) }
  }

  spec left = deals_left(deals, wish, amount)
  spec changed = replaced(wishes, wish, amount)
  claim if lead_to(deals, wishes) { lead_to(left, changed) }
  claim if lead_to(deals, wishes) { keeps_way_back(deals, wishes, left, changed) }

  if deals.last() is some(last) {
    deals_left_lead_on(deals[..deals.size - 1], last.from, wish, amount)
    empty_deals_can_go(deals[..deals.size - 1], last.from)
  }
}

proof fn empty_deals_can_go(deals: [Deal], wishes: Terms) {
  spec left = deals.filter(deal => deal.from != deal.to)
  claim if lead_to(deals, wishes) {
    lead_to(left, wishes) and origin(left, wishes) == origin(deals, wishes)
  }

  if deals.last() is some(last) { empty_deals_can_go(deals[..deals.size - 1], last.from) }
}
