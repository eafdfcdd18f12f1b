import ./city { Workplace }
import ./listings { listings }

test "a slider can show whatever a bargain asks" {
  for home in listings(Workplace.all[each(0..4)], 20_000) {
    for wish in Wish.all {
      (scale, amount) = (Scale.for_wish(wish, 20_000), home.terms.at(wish))
      expect scale.low <= amount <= scale.high and (amount - scale.low) % scale.step == 0
    }
  }
}
