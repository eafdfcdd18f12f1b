// The search that the page shows, and all that follows from it. changes.stet changes it.
import ./drag
import ./home { matching }
import ./listings { listings }
import ./renter { Example }
import ./today

pub live search = drag.renter.search
pub live workplace = drag.renter.workplace
pub live goal = drag.renter.goal
pub live has_date_passed = @search.wishes.move_in < today.day

// It's none once the renter has changed anything.
pub live example = Example.all.first_where(it => it.renter(today.day) == drag.renter)

pub live homes = listings(@workplace, today.day)
pub live matches = matching(@homes, @search.wishes)
pub live bargains = drag.renter.bargains(@homes)
pub live too_few_left = drag.renter.too_few_left(@homes)
