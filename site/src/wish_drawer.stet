import icons { Icon }
import widgets/dialog
import ./state
import ./terms { Wish }
import ./today
import ./wish_icon { WishIcon }
import ./wish_panel { WishPanel }
import ./wording { amount_text, homes_text }

// A narrow window has room for only a summary of the wishes, and their controls are in a drawer.
pub view WishDrawer() {
  var is_open = false

  // A field only reports what was typed as it loses the focus, so that has to come first.
  action close() {
    skip if running

    Window.focus("done")
    await next_draw()
    @is_open = false
  }

  <div class="summary">
    <ul aria-label="Summary of your wishes">
      for wish in Wish.all {
        is_locked = state.search.locks.has(wish)
        has_passed = wish == :move_in and state.has_date_passed
        <li class.locked={is_locked}>
          if is_locked {
            <Icon name={icons.lock}/><span class="sr-only">"Locked: "</span>
          } else {
            <WishIcon wish={wish}/>
          }
          <span>
            {amount_text(wish, state.search.wishes.at(wish), today.day)}
            if has_passed { <b class="passed">" has passed"</b> }
            if state.search.limits.at(wish) is some(limit) {
              <small>" limit {amount_text(wish, limit, today.day)}"</small>
            }
          </span>
        </li>
      }
    </ul>
    <button class="primary" on.click={@is_open = true}>
      <Icon name={icons.sliders_horizontal}/>"Change or lock wishes"
    </button>
  </div>
  if @is_open {
    <dialog.Sheet side={:left} class="drawer" aria-label="Change or lock wishes" on.close={close()}>
      <WishPanel/>
      // The focus would otherwise start in the rent's field, and bring up a phone's keyboard.
      <button autofocus id="done" class="primary done" on.click={close()}>
        if state.matches.is_empty() {
          "No matches: see your options"
        } else {
          "See {homes_text(state.matches.size)}"
        }
      </button>
    </dialog.Sheet>
  }
}
