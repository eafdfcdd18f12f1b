import icons { Icon }
import ./changes
import ./deciding_button { DecidingButton }
import ./state
import ./wording { bargain_text }

// The bargains that have been accepted, oldest first. Only the latest can be undone.
pub view DealList() {
  live deals = state.search.deals

  if not @deals.is_empty() {
    <ol id="deals" aria-label="Accepted bargains">
      for at, deal in @deals key at {
        <li>
          <Icon name={icons.handshake}/>
          <p><b>"Agreed: "</b>{bargain_text(deal.from, deal.to)}</p>
          if at == @deals.size - 1 {
            <DecidingButton class="small" on.decide={changes.undo(deal)}>
              <Icon name={icons.undo_2}/>"Undo"
            </DecidingButton>
          }
        </li>
      }
    </ol>
  }
}
