import ./home { Home, matching }
import ./terms { Terms, Wish }

part proofs/bargain

// An offer to loosen the wishes `from` into the wishes `to`, which brings back the `added` homes.
pub data Bargain { from: Terms, to: Terms, added: List<Home> }

// It tightens nothing, and it previews exactly the homes that accepting it would add.
pub spec fn is_honest(bargain: Bargain, homes: [Home]) -> Bool {
  bargain.to.admits(bargain.from)
    and bargain.added == homes.filter(home => is_added(home, bargain.from, bargain.to))
    and matching(homes, bargain.to).size == matching(homes, bargain.from).size + bargain.added.size
}

// Whatever it asks on a wish, one of its homes needs all of that.
pub spec fn is_tight(bargain: Bargain) -> Bool {
  every wish: Wish {
    bargain.to.at(wish) == bargain.from.at(wish)
      or any home in bargain.added { home.terms.at(wish) == bargain.to.at(wish) }
  }
}

fn is_added(home: Home, from: Terms, to: Terms) -> Bool {
  to.admits(home.terms) and not from.admits(home.terms)
}

// The bargain that brings back every home within the bounds, and asks no more than those need.
pub fn Bargain.within(bounds: Terms, wishes: Terms, homes: [Home]) -> Bargain {
  proved require bounds.admits(wishes)
  claim result.from == wishes and bounds.admits(result.to)
  claim is_honest(result, homes) and is_tight(result)
  claim matching(homes, result.to) == matching(homes, bounds)
  claim result.added.is_empty() == not homes.any(home => is_added(home, wishes, bounds))

  added = homes.filter(home => is_added(home, wishes, bounds))
  var needed = wishes
  for at, home in added {
    // What's needed lies between the wishes and the bounds, and admits each home so far.
    invariant bounds.admits(needed) and needed.admits(wishes)
    invariant every earlier in added[..at] { needed.admits(earlier.terms) }

    // A wish only ever moves to an amount that one of the homes has.
    invariant is_tight(Bargain { from: wishes, to: needed, added })

    needed = needed.loosened_for(home.terms)
  }

  prove every home in homes {
    is_added(home, wishes, needed) == is_added(home, wishes, bounds)
  }

  proof filter_same(homes, home => needed.admits(home.terms), home => bounds.admits(home.terms))
  proof counts_add_up(homes, wishes, needed)
  Bargain { from: wishes, to: needed, added }
}

// Nobody gives up more than they have to: any other way to bring back a tight bargain's homes,
// whether it's listed or not, asks at least as much on every wish.
pub proof fn asks_the_least(bargain: Bargain, other: Terms) {
  require is_tight(bargain) and other.admits(bargain.from)
  require every home in bargain.added { other.admits(home.terms) }
  claim every wish: Wish {
    bargain.from.gap(bargain.to, wish) <= bargain.from.gap(other, wish)
  }
}

// The wishes that it loosens.
pub fn Bargain.concessions(self) -> List<Wish> { @from.unmet_by(@to) }
