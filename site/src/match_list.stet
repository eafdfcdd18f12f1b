import extra/data_table/pagination { Pagination }
import ./home_card { HomeCards }
import ./state
import ./terms { Wish }
import ./today

const page_size = 12

table order_label(wish: Wish) -> Str {
  :rent    => "Cheapest first"
  :rooms   => "Most bedrooms first"
  :area    => "Largest first"
  :commute => "Nearest first"
  :pets    => "Best for pets first"
  :move_in => "Soonest first"
}

pub view MatchList() {
  var order = Wish.rent

  if not state.matches.is_empty() {
    <section id="matches" class="stack" aria-labelledby="matches-title">
      <header class="row">
        <h2 id="matches-title">"Your matches"</h2>
        <select class="end" style.width="auto" aria-label="Order" value={edit @order}>
          for wish in Wish.all { <option value={wish.name}>{order_label(wish)}</option> }
        </select>
      </header>
      // The key sends a different list back to its first page.
      <Pages order={@order} key={(@order, state.search.wishes, state.workplace, today.day)}/>
    </section>
  }
}

view Pages(order: Wish) {
  var page = 1
  live sorted = state.matches.sorted_by(home => state.search.wishes.gap(home.terms, order))
  live page_count = @sorted.size.ceil_div(page_size)

  end = min(@page * page_size, @sorted.size)

  <HomeCards homes={@sorted[min((@page - 1) * page_size, end)..end]}/>
  if @page_count > 1 {
    <Pagination
      page={@page}
      page_count={@page_count}
      on.change={
        @page = value
        Window.scroll_to("matches")
      }
    />
  }
}
