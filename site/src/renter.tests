import ./home { matching }
import ./listings { listings, relisting_days }
import ./offers { addable }
import ./scale { Scale }
import ./wording { bargain_text }

test "on any day, each example has too few homes and something to bargain for" {
  set_time_limit(2m)
  example = Example.all[each(0..4)]
  for day in 0..relisting_days {
    renter = example.renter(i32(day))
    (homes, wishes) = (listings(renter.workplace, i32(day)), renter.search.wishes)
    expect matching(homes, wishes).size < renter.goal
    expect addable(homes, renter.search).size >= renter.goal
  }
}

test "README.md's example has the same bargains on every day" {
  set_time_limit(2m)
  for day in 0..i32(relisting_days) {
    var renter = Example.couple.renter(day)
    renter.search.set(:move_in, Scale.for_wish(:move_in, day).high)
    homes = listings(renter.workplace, day)
    listed = renter.bargains(homes).map(it => "{bargain_text(it.from, it.to)} +{it.added.size}")
    expect matching(homes, renter.search.wishes).is_empty()
    expect listed.size == 6 and listed.has("Pay $400 more +5")
  }
}
