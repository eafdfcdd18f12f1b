import text_search
import widgets/combobox { Combobox }
import ./home { Home }
import ./state

const most_options = 100

// The keyboard's way to any dot on the map. It sends the id of the home that's picked.
pub view HomeFinder(on.pick: Int) {
  var typed = ""

  <Combobox
    aria-label="Find a listing"
    placeholder="Find a listing by address or district"
    mode={:auto_highlight}
    text={@typed}
    options={homes_called(@typed, state.homes)}
    on.input={@typed = value}
    on.pick={on.pick(value.id)}
  >
    view row(home) { {full_address(home)} }
  </Combobox>
}

fn full_address(home: Home) -> Text { "{home.address}, {home.district}" }

fn homes_called(typed: Str, homes: [Home]) -> List<Home> {
  var found = homes.filter(home => text_search.contains(full_address(home), typed.trim()))
  found.truncate(most_options)
  found
}
