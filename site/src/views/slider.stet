// A slider for a tie's days. The browser's own jumps to a finger at once, and may follow it while
// the page scrolls, so this one holds those days back until the finger has shown what it means.
import browser
import ../rules/geometry { Point, point }
import ../rules/rig { Days, longest_tie }
import ../state/presses

// How far a tap may wander, in pixels.
const wobble = 10.0

// What a finger seems to be doing. A tap has the days that it would set if it lifted now, and a
// brake came down while the page was still scrolling.
type Touch = tap(Days?) | brake | drag | ignored

// The browser may round an exact diagonal either way, so a swipe within a pixel of one is neither
// of these. It counts when it lifts, if it hasn't scrolled.
fn is_sideways(moved: Point) -> Bool { moved.x.abs() > max(moved.y.abs() + 1.0, wobble) }

fn is_upright(moved: Point) -> Bool { moved.y.abs() > max(moved.x.abs() + 1.0, wobble) }

// `on.settle` says that the days so far make one slide, and that any more begin another.
pub view Slider(days: Days, on.slide: Days, on.settle, ...input) {
  // There's none for a mouse or a key.
  var touch: Touch? = none
  var pressed_at = point(0.0, 0.0)
  var moved = point(0.0, 0.0)
  var slider: HTMLInputElement? = none

  fn land(touchstart: EventHandle) {
    // A touch can't be canceled if it comes while the page is still scrolling.
    is_brake = browser.event_of(touchstart)?.cancelable == false
    @touch = if presses.is_stray { Touch.ignored } else if is_brake { :brake } else { :tap(none) }
    @moved = point(0.0, 0.0)
  }

  fn offer(offered: Days) {
    touching = @touch else return on.slide(offered)
    @touch = match touching {
      :tap(_) | :brake if is_sideways(@moved) => Touch.drag
      :tap(_) => Touch.tap(offered)
      else => touching
    }

    if @touch == Touch.drag { return on.slide(offered) }
    if @slider is some(shown) { shown.value = "{days}" }
  }

  fn lift() {
    if @touch is some(:tap(some(tapped))) and not is_upright(@moved) { on.slide(tapped) }
    on.settle()
  }

  <input
    type="range"
    min="1"
    max={longest_tie}
    value={days}
    on.mount={@slider = element}
    on.input={offer(value)}
    // A key only brings a change, and a drag that was interrupted only ends at the next press.
    on.change={on.settle()}
    on.pointerdown={
      on.settle()
      @pressed_at = position(event)
    }
    on.pointermove={@moved = position(event) - @pressed_at}
    on.pointerup={lift()}
    on.pointercancel={if @touch is not none { @touch = Touch.ignored }}
    on.touchstart={land(event.handle)}
    on.touchend={@touch = none}
    on.touchcancel={@touch = none}
    ...
  />
}

// What sliders have to stand in. The browser gives a slider the taps that just miss it, but they
// can't be canceled unless something listens where they land, so `land` would take them for brakes.
pub view SliderCard(children: view(), ...article) {
  <article on.touchstart={} ...>children()</article>
}

fn position(event: PointerEvent) -> Point { point(event.client_x, event.client_y) }
