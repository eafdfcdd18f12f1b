// Uses the page beside a plain model of README.md's rules, and reads it all back after each step.
import random { Rng }
import test_tabs { BrowserTab, css, open_tab }
import ./advice { Stretch }
import ./bargain { Bargain }
import ./city { Workplace }
import ./home { Home, matching }
import ./limits { Limits }
import ./listings { listings }
import ./offers { offers }
import ./opening { open_tab_apart, put_behind, put_save, save_of }
import ./reading { deals, limits_shown, lock_button, locks, prospect, test_day, verdict }
import ./renter { Goal }
import ./samples { search_with }
import ./scale { Scale }
import ./terms { Terms, Wish }
import ./using { find_home }
import ./wording { amount_text, bargain_text, homes_text, ruled_out_text }

with test_tabs

const goals: List<Goal> = [1, 3, 5, 10, 20]

type Quarter = Int where 0 <= it <= 4

type Step =
  | slide(Wish, Quarter)
  | lock(Wish)
  | accept(u8)
  | undo
  | work_at(Workplace)
  | aim_for(Quarter)
  | reload
  | toggle_limit(Wish)
  | slide_limit(Wish, Quarter)
  | stretch(Wish)
  | pick(id: Int)
  | bargain_for_picked

data Model {
  wishes: Terms = Terms {
    rent: 1500,
    rooms: 2,
    area: 850,
    commute: 25,
    pets: 1,
    move_in: test_day + 30,
  },
  locks: List<Wish> = [:pets],
  limits: Limits = Limits {},
  workplace: Workplace = :city_hall,
  goal: Goal = 5,
  // These are the wishes that Undo would go back to, oldest first.
  history: List<Terms> = [],
  picked_id: Int? = none,
}

fn Model.offers(self) -> List<Bargain> {
  offers(listings(@workplace, test_day), search_with(@wishes, @locks, @limits), @goal)
}

fn Model.chosen_offer(self, choice: u8) -> Bargain? {
  listed = @offers()
  if listed.is_empty() { none } else { listed[Int(choice) % listed.size] }
}

fn amount_at(wish: Wish, quarter: Quarter) -> i32 {
  scale = Scale.for_wish(wish, test_day)
  scale.low + (scale.high - scale.low) / scale.step * i32(quarter) / 4 * scale.step
}

// Larger is looser.
fn slack(wish: Wish, amount: Int) -> Int {
  if wish is :rooms | :area | :pets { -amount } else { amount }
}

// How many homes the locks and limits leave.
fn Model.possible(self, market: [Terms]) -> Int {
  market.count(home => Wish.all.all(wish => {
    loosest = if @locks.has(wish) { @wishes.at(wish) } else { @limits.at(wish) else return true }
    slack(wish, home.at(wish)) <= slack(wish, loosest)
  }))
}

fn Model.market(self) -> List<Terms> { listings(@workplace, test_day).map(home => home.terms) }

// Tries each amount on the limit's slider, from the strictest on.
fn Model.first_stretch(self, wish: Wish) -> Stretch? {
  (scale, market) = (Scale.for_wish(wish, test_day), @market())
  amounts = List.filled_by(
    (scale.high - scale.low) / scale.step + 1,
    at => scale.low + i32(at) * scale.step,
  )
  now = @possible(market)
  for to in amounts.sorted_by(amount => slack(wish, amount)) {
    stretched = Model { ..self, limits: @limits.replacing(wish, to) }
    gain = stretched.possible(market) - now
    if gain > 0 { return Stretch { wish, to, gain } }
  }

  none
}

fn Model.listed_stretch(self, wish: Wish) -> Stretch? {
  if @possible(@market()) < @goal { @first_stretch(wish) } else { none }
}

fn stretch_button(row: Stretch) -> Text {
  "Stretch {row.wish.label.lower_ascii()} to {amount_text(row.wish, row.to, test_day)}"
}

fn Model.advice_row(self, wish: Wish) -> Text? {
  (name, market) = (wish.label.lower_ascii(), @market())
  if @locks.has(wish) {
    unlocked = Model { ..self, locks: @locks.filter(it => it != wish) }
    return "Unlock {name} {gain_text(unlocked.possible(market) - @possible(market))}"
  }

  if @limits.at(wish) is none { return none }
  row = @first_stretch(wish) else return "Stretching {name} {gain_text(0)}"
  "{stretch_button(row)} {gain_text(row.gain)}"
}

fn gain_text(gain: Int) -> Text {
  if gain == 0 { "wouldn’t help by itself" } else { "brings {homes_text(gain)} within reach" }
}

fn Model.picked(self) -> Home? { listings(@workplace, test_day)[try @picked_id] }

// The wishes, once each amount that the home falls short on has been copied into them.
fn Model.copied_from(self, home: Home) -> Terms {
  var copied = @wishes
  for wish in Wish.all {
    amount = home.terms.at(wish)
    if slack(wish, amount) > slack(wish, @wishes.at(wish)) { copied.set(wish, amount) }
  }

  copied
}

// Where the picked home's bargain leads, if it has one.
fn Model.picked_bargain(self) -> Terms? {
  home = try @picked()
  to = @copied_from(home)
  if to != @wishes and @possible([home.terms]) == 1 { to } else { none }
}

fn Model.prospect_text(self) -> Text {
  home = @picked() else return ""
  to = @copied_from(home)
  if to == @wishes { return "This home matches." }
  if @picked_bargain() is none {
    return ruled_out_text(
      @locks.filter(wish => to.at(wish) != @wishes.at(wish)),
      Wish.all.filter(
        wish => @limits.at(wish) is some(limit) and slack(wish, to.at(wish)) > slack(wish, limit)
      ),
    )
  }

  market = listings(@workplace, test_day)
  gain = matching(market, to).size - matching(market, @wishes).size
  "+{homes_text(gain)} {bargain_text(@wishes, to)} Bargain for this home"
}

// Takes the step in a page that shows this model, if it should have a control for it.
fn Model.press(self, tab: BrowserTab, step: Step) {
  match step {
    :slide(wish, quarter) => {
      if not @locks.has(wish) { tab.type(wish.label, "{amount_at(wish, quarter)}") }
    }
    :lock(wish) => tab.click(lock_button(wish))
    :accept(choice) => {
      offer = @chosen_offer(choice) else return
      tab.click("Accept: {bargain_text(offer.from, offer.to)}")
    }
    :undo => if not @history.is_empty() { tab.click("Undo") }
    :work_at(chosen) => tab.type("Workplace", "To {chosen.label}")
    :aim_for(at) => tab.click(homes_text(goals[at]))
    :reload => tab.reload()
    :toggle_limit(wish) => {
      verb = if @limits.at(wish) is none { "Add" } else { "Remove" }
      if not @locks.has(wish) { tab.click("{verb} limit on {wish.label.lower_ascii()}") }
    }
    :slide_limit(wish, quarter) => {
      if @locks.has(wish) or @limits.at(wish) is none { return }
      tab.type("{wish.label} limit", "{amount_at(wish, quarter)}")
    }
    :stretch(wish) => tab.click(stretch_button(@listed_stretch(wish) else return))
    :pick(id) => find_home(tab, listings(@workplace, test_day)[id].address)
    :bargain_for_picked => if @picked_bargain() is not none { tab.click("Bargain for this home") }
  }
}

fn Model.apply(edit self, step: Step) {
  match step {
    :slide(wish, quarter) => {
      var amount = amount_at(wish, quarter)
      if @limits.at(wish) is some(limit) and slack(wish, amount) > slack(wish, limit) {
        amount = limit
      }

      if @locks.has(wish) or amount == @wishes.at(wish) { return }
      previous = @wishes.at(wish)
      @wishes.set(wish, amount)

      // Undo only goes back to an amount that's stricter than both the previous one and the new
      // one.
      for edit earlier in @history {
        if earlier.at(wish) == previous or earlier.gap(@wishes, wish) < 0 {
          earlier.set(wish, amount)
        }
      }

      @history = Set.of(@history).into_list().filter(earlier => earlier != @wishes)
    }
    :lock(wish) => @locks = Wish.all.filter(it => @locks.has(it) != (it == wish))
    :accept(choice) => {
      offer = @chosen_offer(choice) else return
      @history.push(@wishes)
      @wishes = offer.to
    }
    :undo => @wishes = @history.pop() else return
    :work_at(chosen) => @workplace = chosen
    :aim_for(at) => @goal = goals[at]
    :reload => @picked_id = none
    :toggle_limit(wish) => {
      if @locks.has(wish) { return }
      @limits =
        @limits.replacing(wish, if @limits.at(wish) is none { @wishes.at(wish) } else { none })
    }
    :slide_limit(wish, quarter) => {
      if @locks.has(wish) or @limits.at(wish) is none { return }
      looser = [amount_at(wish, quarter), @wishes.at(wish)].max_by(amount => slack(wish, amount))
      @limits = @limits.replacing(wish, looser)
    }
    :stretch(wish) => {
      row = @listed_stretch(wish) else return
      @limits = @limits.replacing(wish, row.to)
    }
    :pick(id) => @picked_id = id
    :bargain_for_picked => {
      to = @picked_bargain() else return
      @history.push(@wishes)
      @wishes = to
    }
  }
}

fn Model.take_step(edit self, tab: BrowserTab, step: Step) {
  @press(tab, step)
  @apply(step)
}

fn Model.expect_shown(self, tab: BrowserTab) {
  expect Wish.all.map(wish => tab.value(wish.label)) == Wish.all.map(wish => "{@wishes.at(wish)}")
  expect locks(tab) == @locks and tab.value("Workplace") == @workplace.name
  expect tab.texts(css(".goal [aria-pressed=true]")) == ["{@goal}"]

  count = matching(listings(@workplace, test_day), @wishes).size
  expect verdict(tab).starts_with(if count == 0 { "Nothing" } else { "{count} home" })

  stages = @history + [@wishes]
  expect deals(tab)
    == List.filled_by(@history.size, at => "Agreed: {bargain_text(stages[at], stages[at + 1])}")

  listed = @offers()
  expect reading.bargains(tab) == listed.map(offer => bargain_text(@wishes, offer.to))
  expect tab.texts(css("#bargains .gain strong")) == listed.map(offer => "+{offer.added.size}")
  expect tab.texts(css(".changes li")) == listed.flat_map(offer => changes(@wishes, offer.to))

  expect prospect(tab) == @prospect_text()
  expect limits_shown(tab) == @limits
  possible = @possible(@market())
  lines = tab.texts(css("#advice h2, #advice li"))
  expect lines.is_empty() == (possible >= @goal)
  title = lines.first() else return
  expect title.ends_with(if possible == 0 { "every home" } else { "only {homes_text(possible)}" })
  expect lines[1..] == Wish.all.filter_map(wish => @advice_row(wish))
}

fn changes(from: Terms, to: Terms) -> List<Text> {
  Wish.all
    .filter(wish => from.at(wish) != to.at(wish))
    .map(wish => [from, to].map(terms => amount_text(wish, terms.at(wish), test_day)).join(" → "))
}

fn follow(steps: [Step]) -> Model {
  tab = open_tab("/")
  var model = Model {}
  model.expect_shown(tab)
  for step in steps {
    model.take_step(tab, step)
    model.expect_shown(tab)
  }

  model
}

fn random_step(edit rng: Rng) -> Step {
  match rng.below(14) {
    0..=2 => :slide(Wish.all[rng.below(6)], rng.below(5))
    3..=4 => :lock(Wish.all[rng.below(6)])
    5..=8 => :accept(u8(rng.below(256)))
    9..=10 => :undo
    11 => :work_at(Workplace.all[rng.below(4)])
    12 => :aim_for(rng.below(5))
    else => :reload
  }
}

// A session in Chromium takes seconds, so these are a few long ones, and not hundreds of short
// ones.
test "the page agrees with a plain model" {
  set_time_limit(3m)
  var rng = random.new(u64(each(0..5))), steps = List<Step>()
  for _ in 0..30 { steps.push(random_step(edit rng)) }
  _ = follow(steps)
}

fn random_limit_step(edit rng: Rng) -> Step {
  wish = Wish.all[rng.below(6)]
  match rng.below(4) {
    0 => :toggle_limit(wish)
    1 => :slide_limit(wish, rng.below(5))
    else => :stretch(wish)
  }
}

test "the page agrees with the model when most wishes have limits" {
  set_time_limit(3m)
  var rng = random.new(u64(each(0..4))), steps = Wish.all.map(wish => Step.toggle_limit(wish))
  for _ in 0..15 {
    steps += [random_limit_step(edit rng), random_step(edit rng)]
  }

  _ = follow(steps)
}

test "the page agrees with the model while homes are picked and bargained for" {
  set_time_limit(3m)
  var rng = random.new(u64(each(0..3))), steps: List<Step> = [:toggle_limit(:rent)]
  steps.push(:slide_limit(:rent, 3))
  for _ in 0..7 {
    steps += [:pick(rng.below(640)), random_step(edit rng), :bargain_for_picked]
    steps.push(random_step(edit rng))
  }

  _ = follow(steps)
}

test "a pile of deals is undone one at a time, even with every wish locked" {
  set_time_limit(2m)
  var steps: List<Step> = [
    :aim_for(4), :work_at(:hospital), :accept(0), :accept(1), :accept(0), :accept(0),
  ]
  steps += Wish.all.filter(wish => wish != :pets).map(wish => Step.lock(wish))
  steps += [:undo, :reload, :undo, :undo]
  expect follow(steps).history.size == 1
}

test "a pile of deals follows the sliders both ways" {
  set_time_limit(2m)
  model = follow([
    :aim_for(4), :accept(1), :accept(0), :accept(1), :slide(:rent, 2), :slide(:commute, 2),
    :slide(:area, 1), :reload, :slide(:area, 2), :slide(:commute, 1), :undo, :undo, :undo,
  ])
  expect (model.wishes.rent, model.wishes.area, model.wishes.commute) == (1500, 950, 23)
}

test "a bargain that touches every wish shows them all" {
  set_time_limit(2m)
  model = follow([
    :lock(:pets), :slide(:rent, 0), :slide(:rooms, 4), :slide(:area, 4), :slide(:commute, 0),
    :slide(:pets, 4), :slide(:move_in, 0), :aim_for(4),
  ])
  expect model.offers().any(offer => changes(offer.from, offer.to).size == 6)
}

// Whether the control that was shown for this step would still stand for the same thing.
fn means_the_same(step: Step, shown: Model, latest: Model) -> Bool {
  match step {
    :slide(wish, _) => shown.locks.has(wish) == latest.locks.has(wish)
    :lock(wish) => {
      shown.locks.has(wish) == latest.locks.has(wish)
        and shown.wishes.at(wish) == latest.wishes.at(wish)
        and shown.homes_allowed_by(wish) == latest.homes_allowed_by(wish)
    }
    :accept(choice) => shown.chosen_offer(choice) == latest.chosen_offer(choice)
    :undo => shown.history.last() == latest.history.last() and shown.wishes == latest.wishes
    :toggle_limit(wish) => shown.limits.at(wish) == latest.limits.at(wish)
    :stretch(wish) => shown.listed_stretch(wish) == latest.listed_stretch(wish)
    :bargain_for_picked => shown.prospect_text() == latest.prospect_text()
    :slide_limit(_, _) | :work_at(_) | :aim_for(_) | :reload | :pick(_) => true
  }
}

fn Model.homes_allowed_by(self, wish: Wish) -> List<Int> {
  listings(@workplace, test_day)
    .filter(home => @wishes.gap(home.terms, wish) <= 0)
    .map(home => home.id)
}

test "a tab that's behind does just what it showed, or else only catches up" {
  set_time_limit(3m)
  steps: List<Step> = [
    :accept(0), :undo, :lock(:rent), :lock(:commute), :lock(:pets), :slide(:rent, 1),
    :work_at(:harbor), :aim_for(3), :toggle_limit(:rent),
  ]
  (other, tab) = (open_tab("/"), open_tab_apart())
  var shown = Model {}
  for _ in 0..2 { shown.take_step(other, :accept(0)) }
  shown_text = save_of(other)
  var latest = copy shown
  latest.take_step(other, steps[each(0..9)])

  for step in steps {
    put_save(tab, shown_text)
    put_behind(tab, other)
    shown.press(tab, step)

    var expected = copy latest
    if means_the_same(step, shown, latest) { expected.apply(step) }
    expected.expect_shown(tab)
  }
}
