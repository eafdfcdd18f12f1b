import ./changes
import ./renter { Goal }
import ./state
import ./today
import ./wording { amount_text, homes_text }

const goals: List<Goal> = [1, 3, 5, 10, 20]

pub view Verdict() {
  <div class="verdict">
    <h1 id="verdict" tabindex="-1" aria-live="polite">{headline(state.matches.size)}</h1>
    if state.has_date_passed {
      date = amount_text(:move_in, state.search.wishes.move_in, today.day)
      <p id="passed" role="status">
        "Your moving date, {date}, has passed. No home is free by then."
      </p>
    }
    // The bargains push the matches out of sight.
    if not state.matches.is_empty() and not state.bargains.is_empty() {
      <button class="link" on.click={Window.scroll_to("matches")}>"Jump to your matches ↓"</button>
    }
    <div class="goal">
      <span id="goal-label" class="muted">"Homes you’d like to choose from"</span>
      <div class="segmented" role="group" aria-labelledby="goal-label">
        for goal in goals {
          <button
            class="small"
            aria-label={homes_text(goal)}
            aria-pressed={goal == state.goal}
            on.click={changes.set_goal(goal)}
          >
            "{goal}"
          </button>
        }
      </div>
    </div>
  </div>
}

fn headline(count: Int) -> Text {
  match count {
    0 => "Nothing matches. Yet."
    1 => "1 home matches."
    else => "{count} homes match."
  }
}
