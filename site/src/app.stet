import icons { Icon }
import widgets/dialog
import ./advice_panel { AdvicePanel }
import ./bargain_list { BargainList }
import ./bargain_parts
import ./changes
import ./city_map { CityMap }
import ./deal_list { DealList }
import ./double_press { drop_stray_presses }
import ./drag
import ./example_picker { ExamplePicker }
import ./limit_control
import ./listings { home_count }
import ./match_list { MatchList }
import ./renter { Renter }
import ./save
import ./search { Search }
import ./slider
import ./terms { Wish }
import ./verdict { Verdict }
import ./wish_drawer { WishDrawer }
import ./wish_panel { WishPanel }

// These claims cover every control, including any that's added later. None loosens a locked wish.
claim before save.note_change(earlier, later) {
  every wish in earlier.search.locks { earlier.search.wishes.gap(later.search.wishes, wish) <= 0 }
}

// None changes a lock, a wish or a deal in passing, as it could by putting in another search.
claim before save.note_change(earlier, later) {
  later.search.locks == earlier.search.locks or Search.toggle_lock called
}

claim before save.note_change(earlier, later) {
  (later.search.wishes == earlier.search.wishes and later.search.deals == earlier.search.deals)
    or Search.set called
    or Search.accept called
    or Search.undo called
}

// A limit only changes if that very limit is set or removed.
claim before save.note_change(earlier, later) {
  every wish: Wish {
    later.search.limits.at(wish) == earlier.search.limits.at(wish)
      or Search.set_limit(wish: wish) called
  }
}

// Nor does any control move the workplace in passing, which would change what a locked commute
// allows, and which homes a bargain yields.
claim before save.note_change(earlier, later) {
  later.workplace == earlier.workplace or Renter.set_workplace called
}

// Each of those changes is only made by the controls that are meant for it. drag.as_if_let_go only
// shows where a drag would lead, and a claim on save.change keeps it out of every change.
claim never uses Search.toggle_lock except [wish_panel.LockButton, advice_panel.UnlockButton]
claim never uses Search.set except [slider.WishSlider, wish_panel.WishField, drag.as_if_let_go]
claim never uses Search.set_limit except [limit_control.LimitControl, advice_panel.StretchButton]
claim never uses Search.accept except [bargain_parts.AcceptButton]
claim never uses Search.undo except [DealList]
claim never uses Renter.set_workplace except [wish_panel.WorkplaceChoice]
claim never uses changes.start_as except [example_picker.start_over]

// A search that the renter has changed is only replaced after a yes.
claim before changes.start_as(_) {
  dialog.confirm returned true or changes.has_own_search returned false
}

// There's no other way to save a search.
claim never uses Storage.set except [save.change, save.overwrite]
claim never uses save.overwrite except [changes.start_as]

view Page() {
  <div class="page" on.mount={drop_stray_presses()}>
    <header>
      <span class="logo"><Icon name={icons.house_heart}/>"Nearly Home"</span>
      <span class="muted">"{home_count} made-up apartments in Port Alder"</span>
      <ExamplePicker/>
    </header>
    <aside class="left"><WishPanel/></aside>
    <main>
      if save.is_lost {
        <p id="lost" role="status">"Your saved search couldn’t be read, so this is an example."</p>
      }
      <WishDrawer/>
      <Verdict/>
      <DealList/>
      <AdvicePanel/>
      <BargainList/>
      <MatchList/>
    </main>
    <aside class="right"><CityMap/></aside>
  </div>
}
