import icons { Icon }
import ./bargain { Bargain }
import ./bargain_parts { AcceptButton, BargainBox, BargainTitle, GainTile }
import ./facade { Facade }
import ./home_card { HomeCards }
import ./preview
import ./state
import ./today
import ./wish_icon { WishIcon }
import ./wording { amount_text, bargain_text }

const most_faces = 3

pub view BargainList() {
  if not state.bargains.is_empty() {
    <section id="bargains" aria-labelledby="bargains-title">
      <header>
        <h2 id="bargains-title">"Strike a bargain"</h2>
        <span class="muted">
          "The gentlest come first."
          if state.bargains.any(offer => reaches_goal(offer)) {
            " A solid tile gets you to {state.goal} or more."
          }
        </span>
      </header>
      <ol>
        for offer in state.bargains key offer.to { <li><BargainRow offer={offer}/></li> }
      </ol>
    </section>
  }
}

fn reaches_goal(offer: Bargain) -> Bool { state.matches.size + offer.added.size >= state.goal }

view BargainRow(offer: Bargain) {
  live sentence = bargain_text(offer.from, offer.to)
  live is_open = preview.opened is some(opened) and opened == offer

  <BargainBox
    offer={offer}
    class="bargain"
    class.enough={reaches_goal(offer)}
    class.shown={preview.bargain?.to == offer.to}
  >
    <GainTile offer={offer}/>
    <div class="ask">
      <h3><BargainTitle sentence={@sentence}/></h3>
      <Changes offer={offer}/>
    </div>
    <div class="buttons">
      <button
        class="peek ghost"
        aria-label="Preview: {@sentence}"
        aria-expanded={@is_open}
        on.click={preview.toggle(offer)}
      >
        <span class="faces">
          for home in offer.added[..min(offer.added.size, most_faces)] {
            <span><Facade id={home.id}/></span>
          }
        </span>
        "Preview"
        <Icon name={if @is_open { icons.chevron_up } else { icons.chevron_down }}/>
      </button>
      <AcceptButton offer={offer} aria-label="Accept: {@sentence}">"Accept"</AcceptButton>
    </div>
    if @is_open { <div class="added"><HomeCards homes={offer.added}/></div> }
  </BargainBox>
}

view Changes(offer: Bargain) {
  <ul class="changes">
    for wish in offer.concessions() {
      <li>
        <WishIcon wish={wish}/>
        "{amount_text(wish, offer.from.at(wish), today.day)} → "
        <b>{amount_text(wish, offer.to.at(wish), today.day)}</b>
      </li>
    }
  </ul>
}
