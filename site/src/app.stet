import icons { Icon }
import ./listings { home_count }
import ./match_list { MatchList }
import ./state
import ./wish_panel { WishPanel }

view Page() {
  <div class="page">
    <header>
      <span class="logo"><Icon name={icons.house_heart}/>"Nearly Home"</span>
      <span class="muted">"{home_count} made-up apartments in Port Alder"</span>
    </header>
    <aside class="left"><WishPanel/></aside>
    <main>
      <h1 aria-live="polite">{verdict(state.matches.size)}</h1>
      <MatchList/>
    </main>
  </div>
}

fn verdict(count: Int) -> Text {
  match count {
    0 => "Nothing matches. Yet."
    1 => "1 home matches."
    else => "{count} homes match."
  }
}
