// Helpers for the page tests.
import test_tabs { BrowserTab, css }

// A test's clock starts on March 1, 2027.
pub const test_day: i32 = 20_878

pub fn verdict(tab: BrowserTab) -> Text { tab.texts(css("h1")).join("") }
pub fn matches(tab: BrowserTab) -> List<Text> { tab.texts(css("#matches h3")) }

pub fn bargains(tab: BrowserTab) -> List<Text> { tab.texts(css(".bargain .ask h3")) }

pub fn deals(tab: BrowserTab) -> List<Text> { tab.texts(css("#deals p")) }
