import ./home { matching }
import ./listings { listings, relisting_days }
import ./offers { addable }

test "on any day, each example has too few homes and something to bargain for" {
  set_time_limit(2m)
  example = Example.all[each(0..4)]
  for day in 0..relisting_days {
    renter = example.renter(i32(day))
    (homes, wishes) = (listings(renter.workplace, i32(day)), renter.search.wishes)
    expect matching(homes, wishes).size < renter.goal
    expect addable(homes, renter.search).size >= renter.goal
  }
}
