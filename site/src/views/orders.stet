// The orders that can be given on the chosen day.
import icons { Icon }
import widgets/toasts
import ../rules/offers { fresh_deeds, outcome_of, promise_in_words, refusal_in_words, takes_orders }
import ../rules/orders { Deed, Order }
import ../state/plan
import ../state/playback

pub view Orders() {
  live is_open = takes_orders(plan.voyage, playback.day)

  <section id="orders" class="orders" aria-label="Orders" tabindex="-1">
    <header>
      <h3>
        if @is_open { "Orders for day {playback.day}" } else { "Orders" }
      </h3>
      <DayStep label="Previous day" by={-1}><Icon name={icons.chevron_left}/></DayStep>
      <DayStep label="Next day" by={1}><Icon name={icons.chevron_right}/></DayStep>
    </header>
    if not @is_open {
      <p class="pointer">
        "Click or tap the course on the chart, and order a part to open or drop there."
      </p>
    }
    for deed in fresh_deeds(plan.voyage, playback.day) key "{deed}" { <FreshOrder deed={deed}/> }
  </section>
}

// This waits out a double tap, which zooms, and never scrolls the chart away (see style.css).
pub action come_into_view() {
  restart if running

  await sleep(350ms)
  if Window.matches_media("(min-width: 901px), (min-height: 150vw)") {
    Window.scroll_into_view("orders")
  }
}

// On a phone, a finger on the chart covers a week or two.
view DayStep(label: Str, by: Int, children: view()) {
  <button
    class="ghost icon step"
    aria-label={label}
    on.click={
      if 0 <= playback.day + by <= plan.voyage.last_day() { playback.go_to(playback.day + by) }
    }
  >
    children()
  </button>
}

view FreshOrder(deed: Deed) {
  <OrderButton order={Order { deed, day: playback.day }}>
    match deed {
      :add(kind) => "Open a new {kind.name}"
      :open(part) | :drop(part) => "Drop {plan.rig.name_of(part)}"
    }
  </OrderButton>
}

view OrderButton(order: Order, children: view()) {
  live outcome = outcome_of(plan.voyage, order)

  fn give() {
    match @outcome {
      :sails(voyage) => plan.refit(voyage.rig)
      :refused(refusal) => toasts.show(refusal_in_words(plan.rig, refusal), kind: :error)
    }
  }

  <button
    class="order"
    class.refused={@outcome is :refused(_)}
    class.winning={
      @outcome is :sails(voyage) and plan.goal is some(goal) and goal.is_met_by(voyage)
    }
    on.click={if event.click_count < 2 { give() }}
  >
    <b>children()</b>
    <small>
      match @outcome {
        :sails(voyage) => "{promise_in_words(voyage, plan.goal)}"
        :refused(refusal) => "Can't: {refusal_in_words(plan.rig, refusal)}"
      }
    </small>
  </button>
}
