// Why the advice's count for a stretch is exact.
part of advice

// A looser limit adds just the homes that it alone kept out, and any other adds none.
proof fn stretching_adds(homes: [Home], search: Search, wish: Wish, amount: i32) {
  spec gain =
    matching_or_addable(homes, limited(search, wish, amount)) - matching_or_addable(homes, search)
  spec beyond = homes.filter(home => is_only_past(home.terms, search, wish))
  claim if search.limits.rule_out(wish, amount) {
    gain == beyond.count(home => not wish.is_looser(home.terms.at(wish), amount))
  } else {
    gain <= 0
  }

  if homes.size > 0 {
    stretching_adds(homes[..homes.size - 1], search, wish, amount)
  }
}
