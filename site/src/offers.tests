import random
import ./city { Workplace }
import ./limits { Limits }
import ./listings { listings }
import ./renter { Example, Goal }
import ./samples { Nearby, homes_with, ids, search_with, wanted }
import ./scale { Scale }

const street = homes_with([
  Terms { ..wanted, rent: 1540, move_in: 107 },
  Terms { ..wanted, rent: 1520, move_in: 103 },
  Terms { ..wanted, commute: 38 },
  Terms { ..wanted, rooms: 1 },
  Terms { ..wanted, rooms: 1, rent: 1200 },
])

test "the smallest steps and the ways to the goal are listed together, gentlest first" {
  listed = offers(street, Search(wanted, []), 2)
  expect listed.map(offer => ids(offer.added)) == [[1], [2], [0, 1], [3, 4]]
  expect listed[2].to == Terms { ..wanted, rent: 1540, move_in: 107 }
}

test "if the locks put the goal out of reach, one bargain brings back all that they allow" {
  listed = offers(street, Search(wanted, [:rent]), 20)
  expect listed.map(offer => ids(offer.added)) == [[2], [3, 4], [2, 3, 4]]
}

test "a bargain may reach a limit, but never passes it" {
  expect offers(street, search_with(wanted, [], Limits { rent: 1540 }), 2)
      .map(offer => ids(offer.added))
    == [[1], [2], [0, 1], [3, 4]]
  expect offers(street, search_with(wanted, [], Limits { rent: 1539 }), 2)
      .map(offer => ids(offer.added))
    == [[1], [2], [1, 2], [3, 4]]
  expect offers(street, search_with(wanted, [:rooms], Limits { rent: 1519, commute: 37 }), 2)
    .is_empty()
}

test "nothing is offered with enough homes, no homes or every wish locked" {
  expect offers(street, Search(Terms { ..wanted, rooms: 1 }, []), 2).is_empty()
  expect offers([], Search(wanted, []), 5).is_empty()
  expect offers(street, Search(wanted, Wish.all), 5).is_empty()
}

test "asking one unit less on any wish loses a home" (nearby: List<Nearby>, locks: List<Wish>) {
  homes = homes_with(nearby.map(it => it.terms()))
  listed = offers(homes, Search(wanted, locks), 5)
  for offer in listed {
    expect listed.count(other => other.added == offer.added) == 1
    for wish in offer.concessions() {
      var less = copy offer.to
      less.set(wish, offer.to.at(wish) + (wanted.at(wish) - offer.to.at(wish)).clamp(-1, 1))
      expect offer.added.any(home => not less.admits(home.terms))
    }
  }
}

// The model from here on is written from README.md, and shares no code with the search.
// This is what it costs to give way to a home on each wish, in Wish's order.
fn costs(wishes: Terms, home: Terms) -> [Int; 6] {
  [
    cost(home.rent - wishes.rent, 1),
    cost(wishes.rooms - home.rooms, 300),
    cost(wishes.area - home.area, 1),
    cost(home.commute - wishes.commute, 10),
    cost(wishes.pets - home.pets, 250),
    cost(home.move_in - wishes.move_in, 5),
  ]
}

fn cost(shortfall: Int, rate: Int) -> Int {
  if shortfall > 0 { 30 + shortfall * rate } else { 0 }
}

// Whether less than the budget can pay for `count` of the homes. It tries every amount that any of
// them needs, on each wish from `at` on.
fn can_afford(homes: [[Int; 6]], count: Int, budget: Int, at: Int = 0) -> Bool {
  possible = homes.filter(home => home[at..].sum() < budget)
  if possible.size < count { return false }
  at == 6 or Set.of(possible.map(home => home[at])).into_list().any(spent => {
    can_afford(possible.filter(home => home[at] <= spent), count, budget - spent, at: at + 1)
  })
}

fn every_choice_of_wishes() -> List<List<Wish>> {
  var choices: List<List<Wish>> = [[]]
  for wish in Wish.all { choices += choices.map(choice => choice + [wish]) }
  choices
}

// Whichever wishes a renter would rather spare, the gentlest way to do that is listed, unless three
// that are no harder are. That goes for one more home, and for all those that are missing.
fn expect_no_better_way(
  homes: [Home],
  wishes: Terms,
  locks: [Wish],
  goal: Goal,
  limits: Limits = Limits {},
) {
  listed = offers(homes, search_with(wishes, locks, limits), goal)
  expect listed.all(offer => is_within(offer.to, limits))
  market = homes
    .filter(home => is_within(home.terms, limits))
    .map(home => costs(wishes, home.terms))
    .filter(home => spares_all(home, locks))
  now = market.count(home => home.sum() == 0)
  target = min(goal, market.size)
  expect listed.is_empty() == (now >= target)
  if now >= target { return }

  for total in [now + 1, target] {
    ways =
      listed.filter(offer => now + offer.added.size >= total).map(offer => costs(wishes, offer.to))
    for spared in every_choice_of_wishes() {
      own = ways.first_where(way => spares_all(way, spared))?.sum() else Int.max_value()
      third = ways.get(2)?.sum() else Int.max_value()
      expect not can_afford(market.filter(home => spares_all(home, spared)), total, min(own, third))
    }

    // The model does find a way once it has enough to spend.
    expect can_afford(market, total, ways[0].sum() + 1)
  }
}

fn is_within(terms: Terms, limits: Limits) -> Bool {
  Wish.all.all(wish => {
    limit = limits.at(wish) else return true
    if wish is :rooms | :area | :pets { terms.at(wish) >= limit } else { terms.at(wish) <= limit }
  })
}

fn spares_all(way: [Int], wishes: [Wish]) -> Bool { wishes.all(wish => way[Int(wish)] == 0) }

test "no better way is left out of a small market with many ties" (
  nearby: List<Nearby>,
  lock: Wish?,
  goal: Goal,
  loosest: Nearby,
  limited: List<Wish>,
) {
  homes = homes_with(nearby.map(it => it.terms()))
  locks = Wish.all.filter(wish => wish == lock)
  expect_no_better_way(homes, wanted, locks, goal)
  expect_no_better_way(homes, wanted, locks, goal, limits: loosest.limits_on(limited))
}

test "no better way is left out of the whole city" {
  set_time_limit(2m)
  renter = Example.all[each(0..4)].renter(20_000)
  homes = listings(renter.workplace, 20_000)
  expect_no_better_way(homes, renter.search.wishes, renter.search.locks, each(5, 20))
}

test "no better way is left out with every slider at its strictest" {
  set_time_limit(2m)
  wishes = Terms { rent: 600, rooms: 4, area: 1600, commute: 5, pets: 3, move_in: 20_000 }
  expect_no_better_way(listings(:harbor, 20_000), wishes, [], 20)
}

test "no better way is left out wherever the sliders are" (
  seed: u32,
  workplace: Workplace,
  day: u16,
  goal: Goal,
) {
  set_time_limit(2m)
  var rng = random.new(seed), wishes = wanted, locks = List<Wish>()
  for wish in Wish.all {
    scale = Scale.for_wish(wish, day)
    wishes.set(wish, scale.low + i32(rng.below(scale.high - scale.low + 1)))
    if rng.below(5) == 0 { locks.push(wish) }
  }

  homes = listings(workplace, day)
  expect_no_better_way(homes, wishes, locks, goal)

  var limits = Limits {}
  for wish in Wish.all {
    loosest = wishes.loosened_for(homes[rng.below(homes.size)].terms)
    if rng.below(2) == 0 { limits = limits.replacing(wish, loosest.at(wish)) }
  }

  expect_no_better_way(homes, wishes, locks, goal, limits: limits)
}
