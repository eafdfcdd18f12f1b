// A renter's wishes, locks and limits, and the bargains that they've accepted. Other files can only
// change these through the methods here.
import json { Json }
import ./bargain { Bargain }
import ./limits { Limits }
import ./terms { Terms, Wish, replaced }

part proofs/search

// An accepted bargain, with the wishes before and after it.
pub data Deal { from: Terms, to: Terms }
pub Deal is Json

fn Deal.concedes(self, wish: Wish) -> Bool { @from.gap(@to, wish) > 0 }

pub type Search {
  pub readonly wishes: Terms,
  pub readonly locks: List<Wish>,
  pub readonly deals: List<Deal>,
  pub readonly limits: Limits = Limits {},
}
  // No wish is ever looser than its limit.
  claim @limits.allow(@wishes)
  // Going back through the deals only ever tightens the wishes.
  claim every deal in @deals { @wishes.admits(deal.from) }
  // allow(slow-guard): A person accepts each deal by hand, so there are few.
  claim every later in 0..@deals.size {
    every earlier in 0..later { @deals[later].from.admits(@deals[earlier].from) }
  }
  // No method loosens a locked wish, and only one changes the locks, even if more are added later.
  claim every method {
    every wish in old @locks { (old @wishes).gap(@wishes, wish) <= 0 }
  }
  claim every method except [toggle_lock] { @locks == old @locks }
  claim every method except [set_limit] { @limits == old @limits }
  claim every method {
    if lead_to(old @deals, old @wishes) { lead_to(@deals, @wishes) }
  }
  // Only a change by hand affects where undoing every deal would lead.
  claim every method except [set] { origin(@deals, @wishes) == origin(old @deals, old @wishes) }

pub Search is Json

pub fn Search.new(wishes: Terms, locks: [Wish]) -> Search {
  claim result.wishes == wishes and result.locks == locks and result.deals.is_empty()
  claim every wish: Wish { result.limits.at(wish) is none }

  Search { wishes, locks, deals: [] }
}

// Every wish that was locked is still locked, and is exactly as it was.
spec fn keeps_locks(earlier: Search, later: Search) -> Bool {
  later.locks == earlier.locks
    and every wish in earlier.locks { later.wishes.at(wish) == earlier.wishes.at(wish) }
}

// Each deal ends where the next begins, and the latest ends at the wishes. So Undo takes back just
// what its deal is shown to concede.
spec fn lead_to(deals: [Deal], wishes: Terms) -> Bool {
  last = deals.last() else return true
  last.to == wishes and lead_to(deals[..deals.size - 1], last.from)
}

// The wishes once every deal has been undone.
spec fn origin(deals: [Deal], wishes: Terms) -> Terms { deals.first()?.from else wishes }

pub fn Search.toggle_lock(edit self, wish: Wish) {
  claim @wishes == old @wishes and @deals == old @deals
  claim every other: Wish {
    (@locks.has(other) != (old @locks).has(other)) == (other == wish)
  }

  if @locks.has(wish) { @locks.retain(other => other != wish) } else { @locks.push(wish) }
}

// Sets or removes a wish's limit, unless the wish is locked. One that's too strict stops at the
// wish.
pub fn Search.set_limit(edit self, wish: Wish, asked: i32?) {
  claim @wishes == old @wishes and @locks == old @locks and @deals == old @deals
  claim every other: Wish { other == wish or @limits.at(other) == old @limits.at(other) }
  claim if @locks.has(wish) {
    @limits == old @limits
  } else if asked is some(amount) and not replaced(@wishes, wish, amount).admits(@wishes) {
    @limits.at(wish) == @wishes.at(wish)
  } else {
    @limits.at(wish) == asked
  }

  if @locks.has(wish) { return }
  wished = @wishes.at(wish)
  limit = asked.map(amount => if wish.is_looser(wished, amount) { wished } else { amount })
  @limits = @limits.replacing(wish, limit)
}

// Sets a wish by hand, as far as its limit allows, unless it's locked. The deals that concede it
// grow or shrink to end there.
pub fn Search.set(edit self, wish: Wish, asked: i32) {
  claim keeps_locks(old self, self)
  claim @locks.has(wish)
    or if @limits.allow(replaced(old @wishes, wish, asked)) {
      @wishes.at(wish) == asked
    } else {
      @limits.at(wish) == @wishes.at(wish)
    }

  claim every other: Wish { other == wish or @wishes.at(other) == old @wishes.at(other) }
  claim if old @locks.has(wish) or old @wishes.at(wish) == @wishes.at(wish) {
    identical(self, old self)
  } else {
    @deals == deals_left(old @deals, wish, @wishes.at(wish))
  }

  claim if lead_to(old @deals, old @wishes) {
    keeps_way_back(old @deals, old @wishes, @deals, @wishes)
  }

  amount = @limits.stop(wish, asked)
  if @locks.has(wish) or @wishes.at(wish) == amount { return }
  @wishes.set(wish, amount)
  for at, edit deal in reverse @deals {
    invariant ending_at(old @deals, wish, amount)
      == ending_at((old @deals)[..at], wish, amount) + @deals[at..]
    invariant every done in at..@deals.size {
      @deals[done].from == replaced((old @deals)[done].from, wish, amount)
    }

    had_conceded = deal.concedes(wish)
    deal.to.set(wish, amount)
    if had_conceded and deal.concedes(wish) { break }
    deal.from.set(wish, amount)
  }

  prove @deals == ending_at(old @deals, wish, amount)
  prove every later in 0..@deals.size {
    every earlier in 0..later { @deals[later].from.admits(@deals[earlier].from) }
  }

  @deals.retain(deal => deal.from != deal.to)
  proof deals_left_lead_on(old @deals, old @wishes, wish, amount)
}

// So long as a wish stays looser than it was before the deals, undoing them all brings that amount
// back. Any other wish stays as it now is, however far back Undo goes.
spec fn keeps_way_back(deals: [Deal], wishes: Terms, new_deals: [Deal], new_wishes: Terms) -> Bool {
  start = origin(deals, wishes)
  every wish: Wish {
    origin(new_deals, new_wishes).at(wish)
      == if start.gap(wishes, wish) > 0 and start.gap(new_wishes, wish) > 0 {
        start.at(wish)
      } else {
        new_wishes.at(wish)
      }
  }
}

// Each deal keeps its place and its other concessions, and is only dropped if it has none.
spec fn deals_left(deals: [Deal], wish: Wish, amount: i32) -> [Deal] {
  ending_at(deals, wish, amount).filter(deal => deal.from != deal.to)
}

// The latest deal that concedes the wish, and began stricter than the amount, now ends at it. Those
// before that one are as they were, and those after it concede nothing on the wish.
spec fn ending_at(deals: [Deal], wish: Wish, amount: i32) -> [Deal] {
  last = deals.last() else return []
  earlier = deals[..deals.size - 1]
  to = replaced(last.to, wish, amount)
  if last.from.gap(last.to, wish) > 0 and last.from.gap(to, wish) > 0 {
    earlier + [Deal { from: last.from, to }]
  } else {
    ending_at(earlier, wish, amount) + [Deal { from: replaced(last.from, wish, amount), to }]
  }
}

// Returns false for a bargain that's out of date, because a wish has since been changed, locked or
// limited to less than it asks.
pub fn Search.accept(edit self, offer: Bargain) -> Bool {
  claim keeps_locks(old self, self)
  claim if result { offer.from == old @wishes }
  claim if result { @wishes == offer.to } else { identical(self, old self) }
  claim if result {
    @deals == old @deals + [Deal { from: old @wishes, to: offer.to }]
  }

  is_current =
    offer.from == @wishes and offer.to.admits(@wishes) and @wishes.can_reach(offer.to, @locks)
  if not is_current or not @limits.allow(offer.to) { return false }
  @deals.push(Deal { from: @wishes, to: offer.to })
  @wishes = offer.to
  true
}

// Takes back the latest deal, if there is one.
pub fn Search.undo(edit self) {
  claim @locks == old @locks
  claim every wish: Wish { (old @wishes).gap(@wishes, wish) <= 0 }
  claim if (old @deals).last() is some(last) {
    @wishes == last.from and @deals + [last] == old @deals
  } else {
    identical(self, old self)
  }

  deal = @deals.pop() else return
  @wishes = deal.from
}

pub spec fn accepted(search: Search, offer: Bargain) -> Search {
  var changed = search
  _ = changed.accept(offer)
  changed
}
