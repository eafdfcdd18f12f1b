import ./bargain { Bargain }
import ./bargain_parts { AcceptButton, BargainBox, BargainTitle, GainTile }
import ./home { Home }
import ./home_card { HomeCards }
import ./prospect { Prospect }
import ./wording { bargain_text, ruled_out_text }

// The card of the home that's picked on the map, and what it would take to have it.
pub view PickedHome(home: Home, prospect: Prospect) {
  <div id="picked">
    <HomeCards homes={[home]}/>
    match prospect {
      :matches => <p class="prospect matches">"This home matches."</p>
      // Leaving a typed amount for the button can change the bargain in mid-click. The key makes
      // that another button, so that nobody accepts what they haven't seen.
      :on_offer(offer) => <HomeBargain offer={offer} key={offer.to}/>
      :ruled_out(locks, limits) => <p class="prospect">{ruled_out_text(locks, limits)}</p>
    }
  </div>
}

view HomeBargain(offer: Bargain) {
  <BargainBox offer={offer} class="prospect offer">
    <GainTile offer={offer}/>
    <h4 id="picked-bargain"><BargainTitle sentence={bargain_text(offer.from, offer.to)}/></h4>
    <AcceptButton offer={offer} aria-describedby="picked-bargain">
      "Bargain for this home"
    </AcceptButton>
  </BargainBox>
}
