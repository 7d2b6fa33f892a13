// The strip under the chart, which says what day it is and what the duck is doing then.
import ../rules/calendar { date_name }
import ../rules/schedule { knot_in_words }
import ../state/plan
import ../state/playback
import ./chart { LayerPicker }
import ./porthole { Porthole }
import ./timeline { Timeline, TimelineKey }

pub view Instruments() {
  <div class="instruments">
    <Porthole/>
    <div class="logline">
      <header>
        <p class="today">
          <b>"Day {playback.day}"</b>
          <span>
            "{date_name(playback.date)} · {plan.voyage.leagues_by(playback.day).with_noun("league", "leagues")}"
          </span>
        </p>
        <p class="changes">{knot_in_words(plan.voyage, playback.day) else ""}</p>
        <LayerPicker/>
      </header>
      <Timeline/>
      <TimelineKey/>
    </div>
  </div>
}
