import icons { Icon }
import ./facade { Facade }
import ./home { Home }
import ./preview
import ./state
import ./terms { Wish }
import ./today
import ./wording { amount_text }

pub view HomeCards(homes: [Home]) {
  <ul class="homes">
    for home in homes { <HomeCard home={home}/> }
  </ul>
}

view HomeCard(home: Home) {
  <li
    class="home"
    tabindex="0"
    on.pointerenter={preview.point_at_home(home.id)}
    on.pointerleave={preview.point_at_home(none)}
    on.focusin={preview.point_at_home(home.id)}
    on.focusout={preview.point_at_home(none)}
  >
    <Facade id={home.id}/>
    <h3>{home.address}</h3>
    <p class="muted">{home.district}</p>
    <ul class="facts">
      for wish in Wish.all {
        falls_short = state.search.wishes.gap(home.terms, wish) > 0
        is_past_limit = state.search.limits.rule_out(wish, home.terms.at(wish))
        <li class="fact-{wish.name}" class.short={falls_short} class.past={is_past_limit}>
          <WishIcon wish={wish}/>{amount_text(wish, home.terms.at(wish), today.day)}
          if is_past_limit {
            " is past your limit"
          } else if falls_short {
            <span class="sr-only">" (a concession)"</span>
          }
        </li>
      }
    </ul>
  </li>
}

pub view WishIcon(wish: Wish) {
  name = match wish {
    :rent => icons.wallet
    :rooms => icons.bed_double
    :area => icons.ruler
    :commute => icons.tram_front
    :pets => icons.paw_print
    :move_in => icons.calendar
  }

  <Icon name={name}/>
}
