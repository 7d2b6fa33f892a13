// The field in which a tie's days are typed. Enter enters them, and so does leaving the field, with
// one exception: days that are left for an order's button are dropped, since the promise on that
// button didn't count them.
import browser
import widgets/toasts
import ../rules/rig { Days, longest_tie, read_days }
import ./order_button { is_order_button }

// As the focus leaves, the browser reports the change first and the blur second. Only the blur says
// where the focus is going, so what was typed waits in `leaving` between the two.
type Focus = elsewhere | here | leaving(typed: Text)

pub view DaysField(days: Days, on.enter: Days, ...input) {
  var focus = Focus.elsewhere

  fn change(typed: Str, is_still_focused: Bool) {
    if is_still_focused or @focus == :elsewhere { enter(typed) } else { @focus = :leaving(typed) }
  }

  fn leave(is_for_an_order: Bool) {
    was = replace(edit @focus, :elsewhere)
    if was is :leaving(typed) and not is_for_an_order { enter(typed) }
  }

  fn enter(typed: Str) {
    if read_days(typed) is some(entered) {
      on.enter(entered)
    } else {
      toasts.show("A tie lasts a whole number of days from 1 to {longest_tie}.", kind: :error)
    }
  }

  // The field holds text, since one for a number says no more of a mistake than that it isn't
  // valid.
  <input
    inputmode="numeric"
    value="{days}"
    on.focus={@focus = :here}
    on.change={change(value, target_has_focus(event.handle))}
    on.blur={leave(goes_to_order(event.handle))}
    ...
  />
}

fn target_has_focus(change: EventHandle) -> Bool {
  browser.event_of(change)?.target?.as<browser.Element>()?.matches(":focus") == true
}

fn goes_to_order(blur: EventHandle) -> Bool {
  next = browser.event_of(blur)?.as<FocusEvent>()?.related_target?.as<browser.Element>()
  next is some(element) and is_order_button(element)
}
