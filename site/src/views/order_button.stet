// An order's button, which says beforehand what the order would do, and then does just that.
import browser
import widgets/toasts
import ../rules/logbook { Plan }
import ../rules/offers { outcome_of, promise_in_words, refusal_in_words }
import ../rules/orders { Order }
import ../rules/voyage { Voyage }
import ../state/plan
import ../state/playback
import ../state/preview { course_preview }

pub const ask_for_day = "Type a whole day, from 1 up."

// There's no order while a day is still to be typed.
pub view OrderButton(order: Order?, on.press, children: view(), ...button) {
  live promise = promise_of(order)
  live preview = course_preview(order, @promise.voyage)
  live guard = stale_press_guard(order, on.press: on.press())

  <button
    class="order"
    // Without this, Safari wouldn't give it the focus, by which DaysField knows of the press.
    tabindex="0"
    class.refused={@promise.is_refusal}
    class.winning={@promise.does_the_errand}
    on.pointerenter={@preview.set_pointed_at(true)}
    on.pointerleave={@preview.set_pointed_at(false)}
    on.focus={@preview.set_focused(true)}
    on.blur={@preview.set_focused(false)}
    on.mousedown={@guard.go_down()}
    on.click={
      // A click or a tap leaves the focus here, which would draw the same order given twice.
      if not is_by_key(event) { @preview.set_focused(false) }
      @guard.click(event)
    }
    ...
  >
    <b>children()</b>
    <small>{@promise.words}</small>
  </button>
}

pub fn is_order_button(element: browser.Element) -> Bool { element.matches(".order") }

// What an order would do, as things stand.
helper promise_of(order: Order?) {
  // This takes a whole voyage to work out, so it waits for a quick drag to slow down.
  live outcome = if playback.is_rushing {
    none
  } else {
    order.map(given => outcome_of(plan.voyage, given))
  }

  pub live voyage: Voyage? = if @outcome is some(:sails(promised)) { promised } else { none }
  pub live is_refusal = @outcome is some(:refused(_))

  pub live does_the_errand =
    @voyage is some(promised) and plan.goal is some(goal) and goal.is_met_by(promised)

  pub live words: Text = match @outcome {
    some(:sails(promised)) => promise_in_words(promised, plan.goal)
    some(:refused(refusal)) => "Can't: {refusal_in_words(plan.rig, refusal)}"
    none if order is none => ask_for_day
    none => "Working it out…"
  }
}

// Passes a press on, unless the order or the plan changed while the button was down, as another tab
// can make it. The button would then do something that it hadn't promised.
helper stale_press_guard(order: Order?, on.press) {
  var pressed_for: (Order?, Plan)? = none

  pub fn go_down() { @pressed_for = (order, plan.draft) }

  pub fn click(event: PointerEvent) {
    if is_by_key(event) or @pressed_for == (order, plan.draft) { return on.press() }

    // Otherwise "Move to that day" would still submit its form.
    event.prevent_default()
    toasts.show("That order changed while you pressed it, so it wasn't given.", kind: :error)
  }
}

fn is_by_key(click: PointerEvent) -> Bool { click.click_count == 0 }
