test "a rent is read with or without one leading dollar sign" {
  number = each("1650", "1,650", "+1,650", "01650", " 1650", "１６５０", "١٦٥٠")
  expect Dollars.read("{each("", "$")}{number}") == Dollars { amount: 1650 }
}

test "anything else is turned down" {
  typed = each("", "$", "$$1700", "1700$", "1$700", "-$5", "$lots", "$16,50", "0,900", "$1650.5")
  expect Dollars.read(typed) is none
}

expect Dollars.read("−5") == Dollars { amount: -5 }

test "any amount reads back, as its field or the rest of the page shows it" (amount: Int) {
  rent = Dollars { amount }
  expect Dollars.read("{rent}") == rent and Dollars.read("${amount.with_commas()}") == rent
}
