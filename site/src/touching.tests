// Helpers for the tests that use a finger.
import test_tabs { BrowserTab, css, open_blank_tab, wait }

pub fn open_touch_screen(width: Int = 390, height: Int = 800) -> BrowserTab {
  tab = open_blank_tab()
  tab.add_touch_screen()
  tab.resize(width, height)
  tab.visit("/")
  tab
}

// Taps, and waits for long enough that the next tap is one of its own.
pub fn tap(tab: BrowserTab, target: Str) {
  tab.tap(target)
  wait(1s)
}

pub fn open_drawer(tab: BrowserTab) { tap(tab, "Change or lock wishes") }

// The wishes and limits, as a narrow window shows them.
pub fn summary(tab: BrowserTab) -> List<Text> { tab.texts(css(".summary li")) }

// Where the middle of a slider's thumb, which is 16 pixels wide, is at this amount.
pub fn place_of(tab: BrowserTab, slider: Str, amount: Int) -> (F64, F64) {
  [low, high] = ["min", "max"].map(end => tab.attribute(slider, end)?.to_int() else panic("no end"))
    else panic("two ends")
  box = tab.bounding_box(slider)
  (8.0 + (box.width - 16.0) * F64(amount - low) / F64(high - low), box.height / 2.0)
}

// Puts a finger on a slider at the first amount, slides it to any others, and lifts it.
pub fn touch_at(tab: BrowserTab, slider: Str, amounts: [Int]) {
  for at, amount in amounts {
    (x, y) = place_of(tab, slider, amount)
    if at == 0 { tab.finger_down(slider, x, y) } else { tab.finger_move(slider, x, y) }
  }

  tab.finger_up()
}

// Scrolls a control toward the middle of the window, so that a finger has room around it.
pub fn make_room(tab: BrowserTab, control: Str) {
  tab.hover(control)
  tab.scroll_by(control, 0.0, tab.bounding_box(control).y - 400.0)
}

// Swipes from some share of the way along the target, and says whether that scrolled it.
pub fn swipe(tab: BrowserTab, target: Str, share: F64, right: F64 = 0.0, up: F64 = 120.0) -> Bool {
  size = tab.bounding_box(target)
  (x, y) = (size.width * share, size.height / 2.0)
  tab.finger_down(target, x, y)
  top = tab.bounding_box(target).y
  tab.finger_move(target, x + right, y - up)
  tab.finger_up()
  wait(1s)
  tab.bounding_box(target).y != top
}
