// What the page knows, and each way in which that can change.
import locale
import time
import ./bargain { Bargain }
import ./city { Workplace }
import ./home { matching }
import ./listings { listings }
import ./offers { offers }
import ./scale { Scale }
import ./search { Search }
import ./terms { Terms, Wish }

pub var today = local_day(Clock.now())

pub var search = Search(
  Terms { rent: 1500, rooms: 2, area: 850, commute: 25, pets: 1, move_in: @today + 30 },
  [:pets],
)

pub var workplace = Workplace.city_hall

// How many homes the renter would like to choose from. With fewer, they're offered bargains.
pub var goal: Size = 5

pub live homes = listings(@workplace, @today)
pub live matches = matching(@homes, @search.wishes)
pub live bargains = offers(@homes, @search.wishes, @search.locks, @goal)

fn local_day(now: Moment) -> i32 {
  i32((locale.local_date(now) else time.date(now)).day_number())
}

pub fn set_wish(wish: Wish, amount: Int) {
  @search.set(wish, Scale.for_wish(wish, @today).clamp(amount))
}

pub fn toggle_lock(wish: Wish) { @search.toggle_lock(wish) }
pub fn set_workplace(chosen: Workplace) { @workplace = chosen }

pub fn set_goal(count: Size) { @goal = count }

pub fn accept(offer: Bargain) { _ = @search.accept(offer) }

pub fn undo() { @search.undo() }
