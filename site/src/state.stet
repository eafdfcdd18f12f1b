// What the page knows, and each way in which that can change.
import locale
import time
import ./city { Workplace }
import ./home { matching }
import ./listings { listings }
import ./scale { Scale }
import ./search { Search }
import ./terms { Terms, Wish }

pub var today = local_day(Clock.now())

pub var search = Search(
  Terms { rent: 1500, rooms: 2, area: 850, commute: 25, pets: 1, move_in: @today + 30 },
  [:pets],
)

pub var workplace = Workplace.city_hall

pub live homes = listings(@workplace, @today)
pub live matches = matching(@homes, @search.wishes)

fn local_day(now: Moment) -> i32 {
  i32((locale.local_date(now) else time.date(now)).day_number())
}

pub fn set_wish(wish: Wish, amount: Int) {
  @search.set(wish, Scale.for_wish(wish, @today).clamp(amount))
}

pub fn toggle_lock(wish: Wish) { @search.toggle_lock(wish) }
pub fn set_workplace(chosen: Workplace) { @workplace = chosen }
