// The orders that can be given on the chosen day.
import browser
import icons { Icon }
import widgets/toasts
import ../rules/journal { Change }
import ../rules/offers {
  deed_moving, fresh_deeds, movable_changes, outcome_of, refusal_in_words, takes_orders,
}
import ../rules/orders { Deed, Order }
import ../rules/rig { read_day }
import ../rules/schedule { change_in_words }
import ../rules/ties { Stage }
import ../state/history
import ../state/plan
import ../state/playback
import ../state/presses
import ./order_button { OrderButton, ask_for_day }

pub view Orders() {
  // This one is listed first, so that its buttons stay under the pointer as it passes another knot.
  var last_moved: (Int, Stage)? = none
  live is_open = takes_orders(plan.voyage, playback.day)
  live changes =
    movable_changes(plan.voyage, playback.day).sorted_by(change => @last_moved != move_key(change))

  // The orders keep their height during a drag, or the slider below would jump from under it.
  var height = 0

  <section
    id="orders"
    class="orders"
    class.over-ties={history.is_sliding}
    class.over-timeline={playback.is_dragging}
    style.--height="{@height}px"
    aria-label="Orders"
    tabindex="-1"
    on.mount={ResizeObserver(_ => @height = element.offset_height).observe(element)}
  >
    <header>
      <h3>
        if @is_open { "Orders for day {playback.day}" } else { "Orders" }
      </h3>
      <DayStep label="Previous day" by={-1}><Icon name={icons.chevron_left}/></DayStep>
      <DayStep label="Next day" by={1}><Icon name={icons.chevron_right}/></DayStep>
    </header>
    if not @is_open {
      <p class="pointer">
        "Click or tap the course on the chart, and order a part to open or drop there."
      </p>
    }
    for change in @changes key move_key(change) {
      <Move change={change} day={playback.day} on.move={@last_moved = move_key(change)}/>
    }
    for deed in fresh_deeds(plan.voyage, playback.day) key button_key(deed) {
      <FreshOrder deed={deed} day={playback.day}/>
    }
  </section>
}

// A part's position and letter can change when an order takes a cap off, but this can't. So buttons
// that are keyed by it stay with their part, and so does the focus.
fn place_among_gear(part: Int) -> Int { plan.rig.parts[..part].count(other => other.kind != :cap) }

fn move_key(change: Change) -> (Int, Stage) { (place_among_gear(change.part), change.stage) }

// A Drop button is keyed by its part's position, so when a cap comes off, it and the focus can pass
// to another part. README.md lists that as a known fault.
fn button_key(deed: Deed) -> Text {
  if deed is :open(part) { "{Deed.open(place_among_gear(part))}" } else { "{deed}" }
}

// This waits out a double tap, which zooms, and never scrolls the chart away.
pub action come_into_view() {
  restart if running

  await sleep(350ms)
  if not scrolling_hides_chart() { Window.scroll_into_view("orders") }
}

// That depends on the layout, which style.css chooses.
fn scrolling_hides_chart() -> Bool {
  style = window.get_computed_style(document.document_element)
  style.get_property_value("--scrolling-hides-chart").trim() == "yes"
}

// On a phone, a finger on the chart covers a week or two.
view DayStep(label: Str, by: Int, children: view()) {
  <button
    class="ghost icon step"
    aria-label={label}
    on.click={
      if 0 <= playback.day + by <= plan.voyage.last_day() { playback.go_to(playback.day + by) }
    }
  >
    children()
  </button>
}

view FreshOrder(deed: Deed, day: Size) {
  live order = Order { deed, day }

  // The second half of a double click would add a second part, or drop another.
  <OrderButton order={@order} on.mount={presses.ignore_repeats(element)} on.press={give(@order)}>
    match deed {
      :add(kind) => "Open a new {kind.name}"
      :open(part) | :move_opening(part) => "Open {plan.rig.name_of(part)}"
      :drop(part) => "Drop {plan.rig.name_of(part)}"
    }
  </OrderButton>
}

view Move(change: Change, day: Size, on.move) {
  var typed = ""
  live words = change_in_words(plan.voyage, change)
  live deed = deed_moving(change)
  live typed_order = read_day(@typed).map(chosen => Order { deed: @deed, day: chosen })

  fn move(order: Order) {
    on.move()
    give(order)
  }

  fn enter() {
    order = @typed_order else return toasts.show(ask_for_day, kind: :error)
    move(order)
    if playback.day == order.day { @typed = "" }
  }

  <form class="move" aria-label={@words} on.submit={enter()}>
    <h4>{@words}</h4>
    for (title, step) in [("A day earlier", -1), ("A day later", 1)] key step {
      order = Order { deed: @deed, day: day + step }
      <OrderButton type="button" order={order} on.press={move(order)}>{title}</OrderButton>
    }
    <input
      inputmode="numeric"
      aria-label="{@words}: move to day"
      placeholder="Day"
      value={edit @typed}
    />
    // This one submits the form.
    <OrderButton order={@typed_order} on.press={}>"Move to that day"</OrderButton>
  </form>
}

// The cursor follows the order, as far as the new voyage goes.
fn give(order: Order) {
  match outcome_of(plan.voyage, order) {
    :sails(voyage) => {
      plan.refit(voyage.rig)
      playback.go_to(min(order.day, voyage.last_day()))
    }
    :refused(refusal) => toasts.show(refusal_in_words(plan.rig, refusal), kind: :error)
  }
}
