// A voyage in a link. Nothing is left to chance, so a friend's duck takes the very same course.
import browser
import icons { Icon }
import json
import router
import widgets/toasts
import ../rules/logbook { Plan }
import ../state/plan
import ../state/sailing

pub view ShareButton() {
  <button class="tool" on.click={copy_link()}><Icon name={icons.link}/>"Share"</button>
}

action copy_link() {
  skip if running

  page = window.location.origin + window.location.pathname
  if await Clipboard.write("{page}?voyage={json.encode(plan.draft).percent_encode()}") {
    toasts.show("A link to this voyage has been copied.", kind: :success)
  } else {
    toasts.show("This browser wouldn't copy the link.", kind: :error)
  }
}

task open_link {
  text = router.query("voyage") else return
  if json.try_decode<Plan>(text) is some(shared) {
    sailing.take_to(:open_sea, shared)
    toasts.show("Someone has rigged this duck for you. Launch it!")
  } else {
    toasts.show("That link doesn't hold a voyage that can be sailed.", kind: :error)
  }

  // Otherwise a reload would put the link's rig back, over any changes to it.
  router.replace("./")
}
