import ./samples { wanted }

expect Wish.all.map(wish => amount_text(wish, wanted.at(wish), 0))
  == ["$1,500", "2 bedrooms", "700 sq ft", "30 min", "Cats OK", "Apr 11"]

expect amount_text(:rooms, 0, 0) == "Studio"

expect [0, 2, 3].map(level => amount_text(:pets, level, 0))
  == ["No pets", "Small dogs OK", "Large dogs OK"]

test "only a date in an earlier year than today's shows its year" {
  new_year = 21_184  // This is January 1, 2028.
  expect amount_text(:move_in, new_year - 1, new_year) == "Dec 31, 2027"
  expect amount_text(:move_in, new_year - 365, new_year - 1) == "Jan 1"
  expect amount_text(:move_in, new_year, new_year) == "Jan 1"
  expect amount_text(:move_in, new_year, new_year - 1) == "Jan 1"
}

test "a bargain is put as one sentence" {
  cases: List<(Terms, Text)> = [
    (Terms { ..wanted, rent: 1540, move_in: 107 }, "Pay $40 more and move a week later"),
    (Terms { ..wanted, move_in: 101 }, "Move 1 day later"),
    (Terms { ..wanted, rooms: 0, move_in: 114 }, "Give up 2 bedrooms and move 2 weeks later"),
    (Terms { ..wanted, commute: 31 }, "Commute 1 minute longer"),
    (
      Terms { ..wanted, rooms: 1, area: 650, pets: 0 },
      "Give up a bedroom, take 50 sq ft less and bring no pets",
    ),
    (
      Terms { rent: 2700, rooms: 1, area: 690, commute: 32, pets: 0, move_in: 110 },
      "Pay $1,200 more, give up a bedroom, take 10 sq ft less, commute 2 minutes longer, "
        + "bring no pets and move 10 days later",
    ),
  ]
  for (to, sentence) in cases { expect bargain_text(wanted, to) == sentence }
}

test "a concession on pets names what can't come" {
  any_pet = Terms { ..wanted, pets: 3 }
  expect bargain_text(any_pet, Terms { ..wanted, pets: 2 }) == "Bring no large dog"
  expect bargain_text(any_pet, wanted) == "Bring no dog"
}
