// Keeps the second half of a double click or tap from doing what nobody meant. Such a half is a
// stray if it's on a control that the first half brought under the pointer, or on one that has
// asked for `ignore_repeats`. Stet only drops its click, and a slider or the timeline acts before
// there's one.
import browser
import ../rules/geometry { Point, distance, point }

// What takes a press as a whole, whichever part of it is hit.
const controls = "button, label, .bars, .chart"

// How far apart the halves can be, in pixels.
const mouse_slip = 10.0
const finger_slip = 30.0

// The page isn't told where an option was chosen in a select's list.
data Press { control: browser.Element, at: Point? }

// The latest press that counted.
var latest: Press? = none

// Whether the latest press of all is a second half that mustn't do anything.
pub var is_stray = false

// A button calls this as it's mounted, if a double press on it is to count as a single one. It uses
// `dataset`, since a page that sets attributes by name has to ship all of Stet's look.
pub fn ignore_repeats(button: HTMLElement) { button.dataset.unrepeatable = true }

// This runs for as long as the next press could be a second half.
action linger() {
  restart if running

  await sleep(500ms)
}

task listen {
  window.on_pointerdown(event => begin(event), capture: true)
  window.on_pointerup(_ => if not @is_stray { linger() }, capture: true)
  window.on_change(event => note_choice(event), capture: true)
  window.on_mousedown(event => if @is_stray { drop(event) }, capture: true)
  window.on_dblclick(event => if @is_stray { drop(event) }, capture: true)

  // A key's click has a count of 0.
  window.on_click(event => if @is_stray and event.detail > 0 { drop(event) }, capture: true)
  await sleep(forever)
}

fn begin(event: browser.PointerEvent) {
  target = event.target?.as<browser.Element>() else return
  control = target.closest(controls) else target
  at = point(event.client_x, event.client_y)
  slip = if event.pointer_type == "mouse" { mouse_slip } else { finger_slip }
  @is_stray = is_second_half(at, slip) and not may_repeat(control)
  if @is_stray { return event.stop_propagation() }
  linger.stop()
  @latest = Press { control, at }
}

// Whether a press comes soon enough after the latest one, and near enough to it.
fn is_second_half(at: Point, slip: F64) -> Bool {
  first = @latest else return false
  linger.running and (first.at is not some(first_at) or distance(first_at, at) <= slip)
}

// Whether a second half may work this control, as it does "A day later".
fn may_repeat(control: browser.Element) -> Bool {
  first = @latest else return false
  control.is_same_node(first.control) and not control.has_attribute("data-unrepeatable")
}

fn note_choice(event: Event) {
  list = event.target?.as<HTMLSelectElement>() else return
  if @latest is some(opening) and opening.control.contains(list) {
    @latest = Press { control: opening.control, at: none }
    linger()
  }
}

fn drop(event: Event) {
  event.prevent_default()
  event.stop_propagation()
}
