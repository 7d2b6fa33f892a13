// The last postcard from each beach that a duck has reached, and the rigs that have been set aside.
import icons { Icon }
import ../rules/errands { Errand }
import ../rules/journal { journal }
import ../rules/logbook { Plan }
import ../rules/places { Beach }
import ../rules/postcards { postcard }
import ../rules/voyage { Voyage }
import ../state/desk
import ../state/sailing
import ./rack { Card }
import ./leaflet { Leaflet }

pub view Album() {
  var is_open = false
  live tally = "{desk.logbook.album.size} of {Beach.all.size}"

  fn reopen(errand: Errand, crossing: Plan) {
    @is_open = false
    sailing.take_to(errand, crossing)
  }

  <button class="tool" on.click={@is_open = true}>
    <Icon name={icons.images}/>"Album, {@tally}"
  </button>
  if @is_open {
    <Leaflet title="Postcards from {@tally} beaches" is_broad={true} on.close={@is_open = false}>
      <ul>
        for beach in Beach.all.sorted_by(it => not desk.logbook.album.has(it)) {
          <li>
            if desk.logbook.album.get(beach) is some(crossing) {
              <Keepsake crossing={crossing}/>
              <button
                class="link"
                aria-label="Rig the duck for {beach.title} again"
                on.click={reopen(:open_sea, crossing)}
              >
                "Rig this duck again"
              </button>
            } else {
              <div class="gap"><b>{beach.title}</b>"No duck has landed here yet."</div>
            }
          </li>
        }
      </ul>
      if not desk.logbook.set_aside.is_empty() {
        <section class="set-aside" aria-label="Rigs set aside" tabindex="-1">
          <h3>"Rigs set aside"</h3>
          // A row's buttons never pass to another rig, so neither does the focus.
          for i, aside in reverse desk.logbook.set_aside key (i, aside.in_words()) {
            <p>
              "{aside.in_words()}. "
              <button
                class="link"
                aria-label="Take back {aside.in_words()}"
                on.click={reopen(aside.errand, aside.plan)}
              >
                "Take back"
              </button>
              <button
                class="link discard"
                aria-label="Discard {aside.in_words()}"
                on.click={desk.ask_to_discard(aside)}
              >
                "Discard"
              </button>
            </p>
          }
        </section>
      }
    </Leaflet>
  }
}

view Keepsake(crossing: Plan) {
  live voyage = Voyage(crossing.rig, crossing.start)

  if journal(@voyage).last() is some(ending) { <Card card={postcard(@voyage, ending)}/> }
}
