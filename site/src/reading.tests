// Helpers that read what a tab shows.
import test_tabs { BrowserTab, css }
import ./limits { Limits }
import ./terms { Wish }

// A test's clock starts on March 1, 2027.
pub const test_day: i32 = 20_878

pub fn verdict(tab: BrowserTab) -> Text { tab.texts(css("h1")).join("") }
pub fn matches(tab: BrowserTab) -> List<Text> { tab.texts(css("#matches h3")) }

pub fn bargains(tab: BrowserTab) -> List<Text> { tab.texts(css(".bargain .ask h3")) }

pub fn deals(tab: BrowserTab) -> List<Text> { tab.texts(css("#deals p")) }

// The wishes and limits, as a narrow window shows them.
pub fn summary(tab: BrowserTab) -> List<Text> { tab.texts(css(".summary li")) }

pub fn locks(tab: BrowserTab) -> List<Wish> {
  Wish.all.filter(wish => tab.attribute(lock_button(wish), "aria-pressed") == "true")
}

pub fn lock_button(wish: Wish) -> Text { "Lock {wish.label.lower_ascii()}" }

// Where the slider of each limit is.
pub fn limits_shown(tab: BrowserTab) -> Limits {
  var shown = Limits {}
  for wish in Wish.all {
    slider = "{wish.label} limit"
    if tab.count(slider) == 0 { continue }
    shown = shown.replacing(wish, i32(tab.value(slider).to_int() else panic("no amount")))
  }

  shown
}

// What the bargain promises, such as "+4". It's none if that bargain isn't listed.
pub fn gain(tab: BrowserTab, sentence: Str) -> Text? {
  tab.texts(css(".gain strong"))[try bargains(tab).find_where(it => it == sentence)]
}

// Turns to each page of the matches, and stays on the last.
pub fn matches_on_every_page(tab: BrowserTab) -> List<Text> {
  var addresses = matches(tab)
  while tab.is_visible("Next page") and not tab.is_disabled("Next page") {
    tab.click("Next page")
    addresses += matches(tab)
  }

  addresses
}

// All that's under the picked home's card.
pub fn prospect(tab: BrowserTab) -> Text { tab.texts(css("#picked .prospect")).join("") }

// The line that says why a wish or a limit stopped.
pub fn why(tab: BrowserTab) -> Text { tab.texts(css(".stopped")).join("") }

// Where the middle of a slider's thumb, which is 16 pixels wide, is at this amount.
pub fn place_of(tab: BrowserTab, slider: Str, amount: Int) -> (F64, F64) {
  [low, high] = ["min", "max"].map(end => tab.attribute(slider, end)?.to_int() else panic("no end"))
    else panic("two ends")
  box = tab.bounding_box(slider)
  (8.0 + (box.width - 16.0) * F64(amount - low) / F64(high - low), box.height / 2.0)
}
