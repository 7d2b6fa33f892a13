// The last postcard from each beach that a duck has reached.
import icons { Icon }
import ../rules/journal { journal }
import ../rules/logbook { Plan }
import ../rules/places { Beach }
import ../rules/postcards { postcard }
import ../rules/voyage { Voyage }
import ../state/plan
import ../state/playback
import ./rack { Card }
import ./leaflet { Leaflet }

pub view Album() {
  var is_open = false
  live tally = "{plan.logbook.album.size} of {Beach.all.size}"

  fn reopen(crossing: Plan) {
    @is_open = false
    playback.take_to_open_sea(crossing)
  }

  <button class="tool" on.click={@is_open = true}>
    <Icon name={icons.images}/>"Album, {@tally}"
  </button>
  if @is_open {
    <Leaflet title="Postcards from {@tally} beaches" is_broad={true} on.close={@is_open = false}>
      <ul>
        for beach in Beach.all.sorted_by(it => not plan.logbook.album.has(it)) {
          <li>
            if plan.logbook.album.get(beach) is some(crossing) {
              <Keepsake crossing={crossing}/>
              <button
                class="link"
                aria-label="Rig the duck for {beach.title} again"
                on.click={reopen(crossing)}
              >
                "Rig this duck again"
              </button>
            } else {
              <div class="gap"><b>{beach.title}</b>"No duck has landed here yet."</div>
            }
          </li>
        }
      </ul>
    </Leaflet>
  }
}

view Keepsake(crossing: Plan) {
  live voyage = Voyage(crossing.rig, crossing.start)

  if journal(@voyage).last() is some(ending) { <Card card={postcard(@voyage, ending)}/> }
}
