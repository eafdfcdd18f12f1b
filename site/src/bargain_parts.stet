// The parts that a listed bargain and a picked home's bargain both have.
import ./bargain { Bargain }
import ./changes
import ./deciding_button { DecidingButton }
import ./preview
import ./wording { area_unit }

// Previews its bargain for as long as the pointer or the focus is on it.
pub view BargainBox(offer: Bargain, children: view(), ...div) {
  <div
    ...
    on.pointerenter={preview.point_at(offer)}
    on.pointerleave={preview.point_at(none)}
    on.focusin={preview.point_at(offer)}
    on.focusout={preview.point_at(none)}
  >
    children()
  </div>
}

// A bargain's sentence, which never breaks between "sq" and "ft".
pub view BargainTitle(sentence: Str) {
  (before, after) = sentence.cut_text(area_unit)

  {before}
  if after is some(rest) { <span class="unit">{area_unit}</span>{rest} }
}

pub view GainTile(offer: Bargain) {
  <p class="gain">
    <strong>"+{offer.added.size}"</strong>
    if offer.added.size == 1 { " home" } else { " homes" }
  </p>
}

pub view AcceptButton(offer: Bargain, children: view(), ...button) {
  <DecidingButton
    ...
    class="accept"
    on.decide={
      preview.point_at(none)
      changes.accept(offer)
    }
  >
    children()
  </DecidingButton>
}
