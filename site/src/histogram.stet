import ./preview
import ./scale { Scale }
import ./state
import ./terms { Terms, Wish }

const height = 100

// How the city's homes are spread along a wish's slider. The homes that the wish allows are green,
// and those that the previewed bargain would also allow are orange.
pub view Histogram(wish: Wish, scale: Scale) {
  live homes = state.homes.map(home => home.terms)
  live all = scale.tally(wish, @homes)
  live tallest = @all.max() else 0

  fn bars_within(bounds: Terms) -> Text {
    bars_path(scale.tally(wish, @homes.filter(home => bounds.gap(home, wish) <= 0)), @tallest)
  }

  <svg viewBox="0 0 {@all.size} {height}" preserveAspectRatio="none" aria-hidden="true">
    <path class="all" d={bars_path(@all, @tallest)}/>
    if preview.bargain is some(offer) and offer.concessions().has(wish) {
      <path class="offered" d={bars_within(offer.to)}/>
    }
    <path class="allowed" d={bars_within(state.search.wishes)}/>
  </svg>
}

fn bars_path(counts: [Int], tallest: Int) -> Text {
  var path = ""
  for bar, count in counts {
    if count > 0 {
      path.add("M{bar}.5 {height}v-{(count * height).ceil_div(tallest)}")
    }
  }

  path
}
