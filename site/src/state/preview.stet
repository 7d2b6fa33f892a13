// The order that's being considered, whose course the chart draws faintly.
import ../rules/orders { Order }
import ../rules/voyage { Voyage }

// One button can have the pointer while another has the focus. The later is last, and is shown.
var considered: List<(Order, Voyage?)> = []

pub live voyage: Voyage? = try (try @considered.last()).1

// Shows an order's course for as long as its button has the pointer or the focus.
pub helper course_preview(order: Order?, promised: Voyage?) {
  var is_pointed_at = false
  var is_focused = false

  pub fn set_pointed_at(is_pointed_at: Bool) { @is_pointed_at = is_pointed_at }

  pub fn set_focused(is_focused: Bool) { @is_focused = is_focused }

  task show {
    run while @is_pointed_at or @is_focused
    restart on order, promised?.track, @is_pointed_at, @is_focused

    shown = order else return
    @considered.push((shown, promised))
    on_exit(() => withdraw(shown))
    await sleep(forever)
  }
}

fn withdraw(order: Order) {
  if @considered.find_where(entry => entry.0 == order) is some(at) { _ = @considered.remove(at) }
}
