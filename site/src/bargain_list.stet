import icons { Icon }
import ./bargain { Bargain }
import ./changes
import ./facade { Facade }
import ./home_card { HomeCards, WishIcon }
import ./preview
import ./state
import ./today
import ./verdict { DecidingButton }
import ./wording { amount_text, area_unit, bargain_text }

const most_faces = 3

pub view BargainList() {
  if not state.bargains.is_empty() {
    <section id="bargains" aria-labelledby="bargains-title">
      <header>
        <h2 id="bargains-title">"Strike a bargain"</h2>
        <span class="muted">
          "The gentlest come first."
          if state.bargains.any(offer => reaches_goal(offer)) {
            " A solid tile gets you to {state.goal} or more."
          }
        </span>
      </header>
      <ol>
        for offer in state.bargains key offer.to { <BargainRow offer={offer}/> }
      </ol>
    </section>
  }
}

fn reaches_goal(offer: Bargain) -> Bool { state.matches.size + offer.added.size >= state.goal }

view BargainRow(offer: Bargain) {
  live sentence = bargain_text(offer.from, offer.to)
  live is_open = preview.opened is some(opened) and opened == offer

  <li
    class="bargain"
    class.enough={reaches_goal(offer)}
    class.shown={preview.bargain?.to == offer.to}
    on.pointerenter={preview.point_at(offer)}
    on.pointerleave={preview.point_at(none)}
    on.focusin={preview.point_at(offer)}
    on.focusout={preview.point_at(none)}
  >
    <GainTile offer={offer}/>
    <div class="ask">
      <h3><BargainTitle sentence={@sentence}/></h3>
      <Changes offer={offer}/>
    </div>
    <div class="buttons">
      <button
        class="peek ghost"
        aria-label="Preview: {@sentence}"
        aria-expanded={@is_open}
        on.click={preview.toggle(offer)}
      >
        <span class="faces">
          for home in offer.added[..min(offer.added.size, most_faces)] {
            <span><Facade id={home.id}/></span>
          }
        </span>
        "Preview"
        <Icon name={if @is_open { icons.chevron_up } else { icons.chevron_down }}/>
      </button>
      <AcceptButton offer={offer} aria-label="Accept: {@sentence}">"Accept"</AcceptButton>
    </div>
    if @is_open { <div class="added"><HomeCards homes={offer.added}/></div> }
  </li>
}

// A bargain's sentence, which never breaks between "sq" and "ft".
pub view BargainTitle(sentence: Str) {
  (before, after) = sentence.cut_text(area_unit)

  {before}
  if after is some(rest) { <span class="unit">{area_unit}</span>{rest} }
}

pub view GainTile(offer: Bargain) {
  <p class="gain">
    <strong>"+{offer.added.size}"</strong>
    if offer.added.size == 1 { " home" } else { " homes" }
  </p>
}

pub view AcceptButton(offer: Bargain, children: view(), ...button) {
  <DecidingButton
    ...
    class="accept"
    on.decide={
      preview.point_at(none)
      changes.accept(offer)
    }
  >
    children()
  </DecidingButton>
}

view Changes(offer: Bargain) {
  <ul class="changes">
    for wish in offer.concessions() {
      <li>
        <WishIcon wish={wish}/>
        "{amount_text(wish, offer.from.at(wish), today.day)} → "
        <b>{amount_text(wish, offer.to.at(wish), today.day)}</b>
      </li>
    }
  </ul>
}
