import extra/zoomable { Zoomable }
import ./city { District, coast_x, commute_radius, map_size, parks, river_y }
import ./home { Home }
import ./home_finder { HomeFinder }
import ./picked_home { PickedHome }
import ./preview
import ./state

// How far from a home's dot a click may be, and still pick it.
const picking_distance = 20.0

// A few matches should stand out, but many mustn't cover each other.
live match_radius = if state.matches.size > 40 { 6.0 } else { 9.0 }
const offered_radius = 10.0
const pin_outline = 2.5

// The nearest home whose pin is under the pointer, or else the nearest dot.
fn home_under(event: PointerEvent) -> Int? {
  pinned = within(state.matches, event, @match_radius + pin_outline / 2.0)
    + within(preview.bargain?.added else [], event, offered_radius + pin_outline / 2.0)
  near = if pinned.is_empty() { within(state.homes, event, picking_distance) } else { pinned }
  near.min_by(home => distance_to(home, event))?.id
}

fn within(homes: [Home], event: PointerEvent, reach: F64) -> List<Home> {
  homes.filter(home => distance_to(home, event) <= reach)
}

fn distance_to(home: Home, event: PointerEvent) -> F64 {
  (x, y) = (event.x / event.width * F64(map_size), event.y / event.height * F64(map_size))
  (F64(home.place.x) - x).hypot(F64(home.place.y) - y)
}

pub view CityMap() {
  // The home is chosen as the press begins. By the time of the click, the press may have moved the
  // focus and ended a preview, and a click's position is rounded to whole pixels.
  var pressed_id: Int? = none

  <section aria-label="Map">
    <div class="frame">
      <Zoomable label="Map of Port Alder" most={4.0}>
        <svg
          id="map"
          viewBox="0 0 {map_size} {map_size}"
          role="presentation"
          on.pointerdown={@pressed_id = home_under(event)}
          on.click={preview.pick(@pressed_id)}
        >
          <Geography/>
          <path class="others" d={dots_path(state.homes)}/>
          <Commutes/>
          for district in District.all {
            <text x={district.x} y={district.y}>{district.label}</text>
          }
          <Pins/>
        </svg>
      </Zoomable>
      <Legend/>
    </div>
    // A pick on the map doesn't scroll, since that would move the map under the pointer.
    <HomeFinder
      on.pick={
        preview.pick(value)
        Window.scroll_into_view("picked")
      }
    />
    if preview.picked is some(home) and preview.prospect is some(prospect) {
      <PickedHome home={home} prospect={prospect}/>
    } else {
      <p class="muted">
        if not state.bargains.is_empty() { "Point at a bargain to light up its homes. " }
        "Pick any dot to see that listing."
      </p>
    }
  </section>
}

// Hundreds of dots are cheaper as one path, in which each is a line of no length with round ends.
fn dots_path(homes: [Home]) -> Text {
  homes.map(home => "M{home.place.x} {home.place.y}h0").join("")
}

view Geography() {
  steps = List.filled_by(map_size / 10 + 1, step => step * 10)
  river = steps.map(x => "{x} {river_y(x).to_fixed(1)}").join("L")
  coast = steps.map(y => "{coast_x(y).to_fixed(1)} {y}").join("L")
  streets = steps.filter(at => at % 60 == 30).map(at => "M{at} 0v{map_size}M0 {at}h{map_size}")

  <path class="streets" d={streets.join("")}/>
  for at, park in parks key at {
    <circle class="park" cx={park.center.x} cy={park.center.y} r={park.radius}/>
  }
  <path class="river" d="M{river}"/>
  <path class="sea" d="M{coast}H{map_size}V0z"/>
}

view Commutes() {
  work = state.workplace

  if preview.bargain is some(offer) and offer.to.commute > offer.from.commute {
    <circle class="ring previewed" cx={work.x} cy={work.y} r={commute_radius(offer.to.commute)}/>
  }
  <circle class="ring" cx={work.x} cy={work.y} r={commute_radius(state.search.wishes.commute)}/>
  <path class="work" d="M{work.x} {work.y - 12}l12 12l-12 12l-12 -12z"/>
}

view Pins() {
  <g stroke-width={pin_outline}>
    for home in state.matches {
      <circle class="pin match" cx={home.place.x} cy={home.place.y} r={@match_radius}/>
    }
    if preview.bargain is some(offer) {
      for home in offer.added {
        <circle class="pin offered" cx={home.place.x} cy={home.place.y} r={offered_radius}/>
      }
    }
  </g>
  if (preview.home_id else preview.picked?.id) is some(id) {
    <circle class="halo" cx={state.homes[id].place.x} cy={state.homes[id].place.y} r="16"/>
  }
}

view Legend() {
  <ul class="legend">
    <li><i class="key match"></i>"Matches"</li>
    <li><i class="key offered"></i>"Bargain adds"</li>
    <li><i class="key work"></i>"Work"</li>
    <li><i class="key ring"></i>"Within {state.search.wishes.commute} min"</li>
  </ul>
}
