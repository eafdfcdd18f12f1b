// How amounts and concessions are put into words.
import time
import ./terms { Terms, Wish }

// An amount by itself, such as "$1,500" or "2 bedrooms".
pub fn amount_text(wish: Wish, amount: Int, today: Int) -> Text {
  match wish {
    :rent => dollars_text(amount)
    :rooms => if amount == 0 { "Studio" } else { amount.with_noun("bedroom", "bedrooms") }
    :area => area_text(amount)
    :commute => "{amount} min"
    :pets => pet_policy(amount)
    :move_in => day_text(amount, today)
  }
}

fn dollars_text(amount: Int) -> Text { "${amount.with_commas()}" }

pub const area_unit = "sq ft"

fn area_text(amount: Int) -> Text { "{amount.with_commas()} {area_unit}" }

table pet_policy(level: Int) -> Str {
  0    => "No pets"
  1    => "Cats OK"
  2    => "Small dogs OK"
  else => "Large dogs OK"
}

const months: List<Text> = [
  "Jan", "Feb", "Mar", "Apr", "May", "Jun", "Jul", "Aug", "Sep", "Oct", "Nov", "Dec",
]

fn day_text(day: Int, today: Int) -> Text {
  date = date_of(day) else return "Some day"
  text = "{months[date.month - 1]} {date.day}"
  if date_of(today) is some(now) and date.year < now.year { "{text}, {date.year}" } else { text }
}

fn date_of(day: Int) -> time.Date? { time.Date.from_day_number(try time.DayNumber.of(day)) }

// All that a bargain asks, such as "Pay $40 more and move a week later".
pub fn bargain_text(from: Terms, to: Terms) -> Text {
  sentence = listed(from.unmet_by(to).map(wish => concession_text(wish, from, to)))
  first_letter = sentence.first_bytes(1)
  first_letter.upper_ascii() + sentence[first_letter.size..]
}

fn concession_text(wish: Wish, from: Terms, to: Terms) -> Text {
  gap = from.gap(to, wish)
  match wish {
    :rent => "pay {dollars_text(gap)} more"
    :rooms if gap == 1 => "give up a bedroom"
    :rooms => "give up {gap} bedrooms"
    :area => "take {area_text(gap)} less"
    :commute => "commute {gap.with_noun("minute", "minutes")} longer"
    :pets => "bring no {pets_left_out(to.pets)}"
    :move_in => "move {delay_text(gap)} later"
  }
}

table pets_left_out(level: Int) -> Str {
  0    => "pets"
  1    => "dog"
  else => "large dog"
}

fn delay_text(days: Int) -> Text {
  if days == 7 { return "a week" }
  if days % 7 == 0 { "{days / 7} weeks" } else { days.with_noun("day", "days") }
}

// Why a home has no bargain, given the locks and the limits that are in its way.
pub fn ruled_out_text(locks: [Wish], limits: [Wish]) -> Text {
  causes = locks.map(wish => "your lock on {wish.noun()}")
    + limits.map(wish => "your limit on {wish.noun()}")
  "There’s no bargain for this home, because of {listed(causes)}."
}

// Joins phrases as in "this, that and the other".
pub fn listed(phrases: [Text]) -> Text {
  last = phrases.last() else return ""
  if phrases.size == 1 { last } else { "{phrases[..phrases.size - 1].join(", ")} and {last}" }
}

pub fn homes_text(count: Int) -> Text { count.with_noun("home", "homes") }
