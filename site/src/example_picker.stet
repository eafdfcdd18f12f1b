import widgets/dialog
import ./changes
import ./renter { Example }
import ./state

// A new search drops the renter's own wishes, locks and limits, so they're asked first.
action start_over(example: Example) {
  skip if running

  if changes.has_own_search() {
    is_sure = await dialog.confirm(
      "Start a new search?",
      detail: "Your wishes, locks, limits and accepted bargains will be replaced.",
      accept: "Start over",
    )
    if not is_sure { return }
  }

  changes.start_as(example)
}

pub view ExamplePicker() {
  <div role="group" aria-labelledby="examples-label">
    <span id="examples-label" class="muted">"Start as"</span>
    for example in Example.all {
      <button
        class="small ghost"
        aria-pressed={state.example == example}
        on.click={start_over(example)}
      >
        {example.label}
      </button>
    }
  </div>
  <dialog.ConfirmDialog/>
}
