// Helpers that open a tab, and that reach into what it has saved.
import test_tabs { BrowserTab, open_blank_tab, open_tab }

const save_key = "renter"

pub fn open_window(
  width: Int,
  height: Int,
  has_touch: Bool = false,
  browser: Str = "tab",
) -> BrowserTab {
  tab = open_blank_tab(browser: browser)
  if has_touch { tab.add_touch_screen() }
  tab.resize(width, height)
  tab.visit("/")
  tab
}

pub fn open_touch_screen(width: Int = 390, height: Int = 800) -> BrowserTab {
  open_window(width, height, has_touch: true)
}

pub fn open_tab_in(zone: Str) -> BrowserTab {
  tab = open_blank_tab()
  tab.set_time_zone(zone)
  tab.visit("/")
  tab
}

pub fn open_tab_on(save: Str) -> BrowserTab {
  tab = open_blank_tab()
  put_save(tab, save)
  tab.visit("/")
  tab
}

pub fn save_of(tab: BrowserTab) -> Text? { tab.stored(:local, save_key) }

// The tab hears of this as it would of another tab's change.
pub fn put_save(tab: BrowserTab, save: Str?) { tab.store(:local, save_key, save) }

// A tab with storage of its own, so that it hears nothing from the others.
pub fn open_tab_apart() -> BrowserTab { open_tab("/", browser: "apart") }

// Gives a tab that's apart the other's save, but doesn't tell it, so it shows what it did before.
pub fn put_behind(tab: BrowserTab, other: BrowserTab) {
  tab.store(:local, save_key, save_of(other), is_heard: false)
}

// A tab that still shows the first screen, since it hasn't yet heard what the other one has saved.
pub fn open_tab_behind(other: BrowserTab) -> BrowserTab {
  tab = open_tab_apart()
  put_behind(tab, other)
  tab
}
