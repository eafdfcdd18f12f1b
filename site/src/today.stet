// Which day it is for the renter.
import locale
import time

pub var day = local_day(Clock.now())

fn local_day(now: Moment) -> i32 {
  i32((locale.local_date(now) else time.date(now)).day_number())
}

// The day can be up to a minute behind, so a change that depends on it calls this first.
pub fn catch_up() { @day = local_day(Clock.now()) }

// One long sleep until midnight would be late, since timers stop while the device is asleep.
task follow_the_clock {
  loop {
    await sleep(1m)
    catch_up()
  }
}
