import ./facade { Facade }
import ./home { Home }
import ./preview
import ./state
import ./terms { Wish }
import ./today
import ./wish_icon { WishIcon }
import ./wording { amount_text }

pub view HomeCards(homes: [Home]) {
  <ul class="homes">
    for home in homes { <HomeCard home={home}/> }
  </ul>
}

view HomeCard(home: Home) {
  <li
    class="home"
    tabindex="0"
    on.pointerenter={preview.point_at_home(home.id)}
    on.pointerleave={preview.point_at_home(none)}
    on.focusin={preview.point_at_home(home.id)}
    on.focusout={preview.point_at_home(none)}
  >
    <Facade id={home.id}/>
    <h3>{home.address}</h3>
    <p class="muted">{home.district}</p>
    <ul class="facts">
      for wish in Wish.all {
        falls_short = state.search.wishes.gap(home.terms, wish) > 0
        is_past_limit = state.search.limits.rule_out(wish, home.terms.at(wish))
        <li class="fact-{wish.name}" class.short={falls_short} class.past={is_past_limit}>
          <WishIcon wish={wish}/>{amount_text(wish, home.terms.at(wish), today.day)}
          if is_past_limit {
            " is past your limit"
          } else if falls_short {
            <span class="sr-only">" (a concession)"</span>
          }
        </li>
      }
    </ul>
  </li>
}
