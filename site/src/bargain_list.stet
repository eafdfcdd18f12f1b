import ./bargain { Bargain }
import ./home_card { WishIcon }
import ./state
import ./verdict { DecidingButton }
import ./wording { amount_text, bargain_text }

pub view BargainList() {
  if not state.bargains.is_empty() {
    <section id="bargains" aria-labelledby="bargains-title">
      <header>
        <h2 id="bargains-title">"Strike a bargain"</h2>
        <span class="muted">"The gentlest come first."</span>
      </header>
      <ol>
        for offer in state.bargains key offer.to { <BargainRow offer={offer}/> }
      </ol>
    </section>
  }
}

view BargainRow(offer: Bargain) {
  live sentence = bargain_text(offer.from, offer.to)

  <li class="bargain" class.enough={state.matches.size + offer.added.size >= state.goal}>
    <p class="gain">
      <strong>"+{offer.added.size}"</strong>
      if offer.added.size == 1 { " home" } else { " homes" }
    </p>
    <div class="ask">
      <h3>{@sentence}</h3>
      <Changes offer={offer}/>
    </div>
    <div class="buttons">
      <DecidingButton
        class="accept"
        aria-label="Accept: {@sentence}"
        on.decide={state.accept(offer)}
      >
        "Accept"
      </DecidingButton>
    </div>
  </li>
}

view Changes(offer: Bargain) {
  <ul class="changes">
    for wish in offer.concessions() {
      <li>
        <WishIcon wish={wish}/>
        "{amount_text(wish, offer.from.at(wish))} → "
        <b>{amount_text(wish, offer.to.at(wish))}</b>
      </li>
    }
  </ul>
}
