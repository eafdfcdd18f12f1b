// Helpers for the page tests.
import test_tabs { BrowserTab, css }
import ./terms { Wish }

// A test's clock starts on March 1, 2027.
pub const test_day: i32 = 20_878

pub fn verdict(tab: BrowserTab) -> Text { tab.texts(css("h1")).join("") }
pub fn matches(tab: BrowserTab) -> List<Text> { tab.texts(css("#matches h3")) }

pub fn bargains(tab: BrowserTab) -> List<Text> { tab.texts(css(".bargain .ask h3")) }

pub fn deals(tab: BrowserTab) -> List<Text> { tab.texts(css("#deals p")) }

pub fn locks(tab: BrowserTab) -> List<Wish> {
  Wish.all.filter(wish => tab.attribute(lock_button(wish), "aria-pressed") == "true")
}

pub fn lock_button(wish: Wish) -> Text { "Lock {wish.label.lower_ascii()}" }

// Types an amount, and leaves its field so that it counts.
pub fn enter(tab: BrowserTab, field: Str, typed: Str) {
  tab.type(field, typed)
  tab.press("tab")
}

// Turns to each page of the matches, and stays on the last.
pub fn matches_on_every_page(tab: BrowserTab) -> List<Text> {
  var addresses = matches(tab)
  while tab.is_visible("Next page") and not tab.is_disabled("Next page") {
    tab.click("Next page")
    addresses += matches(tab)
  }

  addresses
}
