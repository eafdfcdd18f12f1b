import ./city { Workplace }
import ./listings { listings }
import ./samples { wanted }

test "a slider can show whatever a bargain asks" {
  for home in listings(Workplace.all[each(0..4)], 20_000) {
    for wish in Wish.all {
      (scale, amount) = (Scale.for_wish(wish, 20_000), home.terms.at(wish))
      expect scale.low <= amount <= scale.high and (amount - scale.low) % scale.step == 0
    }
  }
}

test "a tally has both ends of the scale" {
  rents: List<i32> = [600, 710, 2150, 3700]
  counts = Scale.for_wish(:rent, 0).tally(:rent, rents.map(rent => Terms { ..wanted, rent }))
  expect (counts.size, counts[0], counts[12], counts[25]) == (26, 2, 1, 1)
}
