// The order that's being considered, whose course the chart draws faintly.
import ../rules/orders { Order }
import ../rules/voyage { Voyage }

// One button can have the pointer while another has the focus. The later is last, and is shown.
var considered: List<(Order, Voyage?)> = []

pub live voyage: Voyage? = try (try @considered.last()).1

pub fn begin(order: Order, promised: Voyage?) { @considered.push((order, promised)) }

pub fn end(order: Order) {
  if @considered.find_where(entry => entry.0 == order) is some(at) { _ = @considered.remove(at) }
}
