// Why a bargain's count is exact.
part of bargain

proof fn counts_add_up(homes: [Home], from: Terms, to: Terms) {
  require to.admits(from)
  claim matching(homes, to).size
    == matching(homes, from).size + homes.filter(home => is_added(home, from, to)).size

  if homes.size > 0 { counts_add_up(homes[..homes.size - 1], from, to) }
}
