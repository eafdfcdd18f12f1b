// A rent as it's typed, such as "1650" or "$1,650".
import unicode

pub data Dollars { amount: Int }

pub Dollars is Shown, FromText {
  fn text(self) -> Text { "{@amount}" }

  fn read(text: Str) -> Dollars? {
    number = in_ascii((text.strip_prefix("$") else text).trim())
    amount = try number.replace(",", "").to_int()

    // Any comma but those between the thousands may be meant as a decimal mark.
    if number.has(',') and number.replace("+", "") != amount.with_commas() { return none }
    Dollars { amount }
  }
}

// The page does this by itself only for a field that holds a plain number.
fn in_ascii(number: Str) -> Text {
  var plain = ""
  for char in number.chars {
    if unicode.digit_value(char) is some(digit) {
      plain.add("{digit}")
    } else {
      plain.push_char(char)
    }
  }

  plain.replace("−", "-")
}
