// Each way in which a control can change the search.
import ./advice { Stretch, smallest_stretch }
import ./bargain { Bargain }
import ./city { Workplace }
import ./drag
import ./listings { listings }
import ./renter { Example, Goal, Renter }
import ./save
import ./scale { Scale }
import ./search { Deal }
import ./state
import ./stopped
import ./terms { Wish }
import ./today

fn change(make_change: pure fn(edit Renter)) {
  stopped.forget()
  save.change(make_change)
}

// A typed amount can be any number, and a moving date may have passed, so each is brought within
// its slider's range here before the rules see it.
fn on_scale(wish: Wish, asked: Int, day: i32) -> i32 { Scale.for_wish(wish, day).clamp(asked) }

pub fn set_wish(wish: Wish, asked: Int) {
  day = today.day
  change(it => it.search.set(wish, on_scale(wish, asked, day)))
  stopped.note_if_past(:limit, wish, asked)
}

pub fn set_limit(wish: Wish, asked: Int) {
  day = today.day
  change(it => it.search.set_limit(wish, on_scale(wish, asked, day)))
  stopped.note_if_past(:wish, wish, asked)
}

// Adds a limit at the wish, or removes it. Another tab may have just changed that limit too.
pub fn toggle_limit(wish: Wish) {
  (shown, day) = (state.search.limits.at(wish), today.day)
  change(it => {
    if it.search.limits.at(wish) != shown { return }
    start = on_scale(wish, it.search.wishes.at(wish), day)
    it.search.set_limit(wish, if shown is none { start } else { none })
  })
}

// Another tab may have just toggled this lock too, or changed what it would hold.
pub fn toggle_lock(wish: Wish) {
  shown = copy drag.renter
  change(it => if it.agrees_on(wish, shown) { it.search.toggle_lock(wish) })
}

// If the bargain is out of date, nothing changes, and the list is about to show the current ones.
// Its homes were counted for one workplace on one day, and either may have just changed.
pub fn accept(offer: Bargain) {
  counted_for = (state.workplace, today.day)
  today.catch_up()
  day = today.day
  change(it => if (it.workplace, day) == counted_for { _ = it.search.accept(offer) })
}

// Nothing changes unless the advice would still have this very row, whatever another tab or a new
// day has done since it was drawn.
pub fn stretch(shown: Stretch) {
  today.catch_up()
  day = today.day
  change(it => {
    current = listings(it.workplace, day)
    if it.too_few_left(current) is not none
        and smallest_stretch(current, it.search, shown.wish) == shown {
      it.search.set_limit(shown.wish, shown.to)
    }
  })
}

// Another tab may have just undone this deal, or accepted a later one.
pub fn undo(deal: Deal) {
  change(it => if it.search.deals.last() == deal { it.search.undo() })
}

pub fn set_workplace(chosen: Workplace) { change(it => it.set_workplace(chosen)) }

pub fn set_goal(count: Goal) { change(it => it.goal = count) }

// Whether the renter has changed anything, even in a tab that this one hasn't yet heard from.
pub fn has_own_search() -> Bool {
  save.catch_up()
  state.example is none
}

pub fn start_as(chosen: Example) {
  today.catch_up()
  stopped.forget()
  save.overwrite(chosen.renter(today.day))
}
