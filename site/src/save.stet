// The search as it's kept in the browser, where every tab shares it.
import json
import storage
import ./drag
import ./renter { Example, Renter }
import ./today

const save_key = "renter"

// The accepted bargains are saved with the wishes, so Undo is right after a reload and in any tab.
live slot = storage.slot(save_key, Example.couple.renter(today.day))

pub live renter = @slot.value

// Whether the first example is standing in for a save that can't be read. A tab that was open
// before the damage still has its search, and one whose storage is full has its changes.
pub live is_lost = @slot.is_unreadable and @slot.found is none

// Takes in whatever another tab has saved, even if this one hasn't yet heard of it.
pub fn catch_up() { @slot.read_again() }

type Unchanged {}

// Every change but "Start as" goes through here, so the claims in app.stet cover them all.
pub fn change(make_change: pure fn(edit Renter)) {
  // app.stet lets that function set a wish, but only to show a drag, and never to save one.
  claim never uses drag.as_if_let_go

  catch_up()
  was_lost = @is_lost
  @slot.change(it => {
    earlier = copy it
    make_change(edit it)
    note_change(earlier, it)

    // Unless this fails, the slot takes the untouched example for a search that it has found.
    if was_lost and it == earlier { fail Unchanged {} }
  }) catch Unchanged(_) {}
}

// This does nothing but show those claims the renter before and after a change.
fn note_change(_: Renter, _: Renter) {}

// Saves this renter in place of whatever is there.
pub fn overwrite(fresh: Renter) {
  @slot.set(fresh)

  // The slot won't replace a save that it can't read with the example that was standing in for it.
  if @slot.is_unreadable and not @slot.has_failed {
    _ = Storage.set(:local, save_key, json.encode(@renter))
  }
}
