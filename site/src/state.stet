// What the page knows, and each way in which that can change.
import locale
import time
import ./bargain { Bargain }
import ./city { Workplace }
import ./home { matching }
import ./listings { listings }
import ./offers { offers }
import ./renter { Example, Goal }
import ./scale { Scale }
import ./terms { Wish }

pub var today = local_day(Clock.now())

var renter = Example.couple.renter(@today)

pub live search = @renter.search
pub live workplace = @renter.workplace
pub live goal = @renter.goal

// It's none once the renter has changed anything.
pub live example = Example.all.first_where(it => it.renter(@today) == @renter)

pub live homes = listings(@workplace, @today)
pub live matches = matching(@homes, @search.wishes)
pub live bargains = offers(@homes, @search.wishes, @search.locks, @goal)

fn local_day(now: Moment) -> i32 {
  i32((locale.local_date(now) else time.date(now)).day_number())
}

pub fn set_wish(wish: Wish, amount: Int) {
  @renter.search.set(wish, Scale.for_wish(wish, @today).clamp(amount))
}

pub fn toggle_lock(wish: Wish) { @renter.search.toggle_lock(wish) }
pub fn set_workplace(chosen: Workplace) { @renter.workplace = chosen }

pub fn set_goal(count: Goal) { @renter.goal = count }

pub fn accept(offer: Bargain) { _ = @renter.search.accept(offer) }

pub fn undo() { @renter.search.undo() }

pub fn start_as(chosen: Example) { @renter = chosen.renter(@today) }
