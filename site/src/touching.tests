// Helpers that use the page by finger.
import test_tabs { BrowserTab, wait }
import ./reading { place_of }

// Taps, and waits for long enough that the next tap is one of its own.
pub fn tap(tab: BrowserTab, target: Str) {
  tab.tap(target)
  wait(1s)
}

pub fn open_drawer(tab: BrowserTab) { tap(tab, "Change or lock wishes") }

// Puts a finger on a slider at the first amount, slides it to any others, and lifts it.
pub fn touch_at(tab: BrowserTab, slider: Str, amounts: [Int]) {
  for at, amount in amounts {
    (x, y) = place_of(tab, slider, amount)
    if at == 0 { tab.finger_down(slider, x, y) } else { tab.finger_move(slider, x, y) }
  }

  tab.finger_up()
}

// Swipes from some share of the way along the target, and says whether that scrolled it.
pub fn swipe(tab: BrowserTab, target: Str, share: F64, right: F64 = 0.0, up: F64 = 120.0) -> Bool {
  size = tab.bounding_box(target)
  (x, y) = (size.width * share, size.height / 2.0)
  tab.finger_down(target, x, y)
  top = tab.bounding_box(target).y
  tab.finger_move(target, x + right, y - up)
  tab.finger_up()
  wait(1s)
  tab.bounding_box(target).y != top
}
