// Where the navigator ties gear to the duck.
import browser
import icons { Icon }
import ../paint/duck { paint_emblem }
import ../rules/rig { Days, Kind, Part, most_parts }
import ../rules/schedule { schedule_in_words, warning }
import ../state/history
import ../state/plan
import ./days_field { DaysField }
import ./easel { Easel }
import ./slider { Slider, SliderCard }

const usual_tie = 20

table purpose(kind: Kind) -> Str {
  :sail   => "catches the wind"
  :anchor => "grips the surface"
  :weight => "sinks an anchor"
  :cap    => "a shower cap: covers ties"
}

pub view Workbench() {
  <section class="workbench" aria-label="Rig" tabindex="-1">
    for at, part in plan.rig.parts key at { <PartCard at={at} part={part}/> }
    if plan.rig.parts.is_empty() {
      <p class="bare">"A bare duck goes where the wind and waves take it. Tie something on."</p>
    }
    <div class="chandlery">
      for kind in Kind.all {
        <button
          aria-label="Add {kind.name}"
          disabled={not plan.has_room}
          on.click={plan.add_part(kind)}
        >
          <Emblem kind={kind}/>
          <b>"+ {kind.title}"</b>
          <small>{purpose(kind)}</small>
        </button>
      }
    </div>
    if not plan.has_room {
      <p class="bare">"The duck can carry only {most_parts} parts."</p>
    }
  </section>
}

pub view Emblem(kind: Kind) {
  <Easel
    class="emblem"
    aria-hidden="true"
    subject={kind}
    width={40.0}
    height={40.0}
    on.paint={paint_emblem(value, kind)}
  />
}

view PartCard(at: Int, part: Part) {
  live name = plan.rig.name_of(at)
  live covers = plan.rig.possible_covers(at)

  <SliderCard class="part" aria-label={@name}>
    <header>
      <Emblem kind={part.kind}/>
      <div>
        <h3>{@name}</h3>
        <p class="schedule">{schedule_in_words(plan.voyage, at)}</p>
      </div>
      // After a removal this card shows the next part, which needs a new button and a new press.
      <button
        key={plan.rig.parts.size}
        class="ghost icon small"
        aria-label="Remove {@name}"
        on.click={plan.remove_part(at)}
      >
        <Icon name={icons.x}/>
      </button>
    </header>
    if part.kind != :cap {
      <Tie
        name={@name}
        job="folded"
        days={part.fold}
        without="No tie: open at launch"
        on.choose={plan.replace_part(at, Part { ..plan.rig.parts[at], fold: value })}
        on.slide={plan.slide_part(at, Part { ..plan.rig.parts[at], fold: value })}
      />
    }
    <Tie
      name={@name}
      job="held"
      days={part.hold}
      without="No tie: never drops"
      on.choose={plan.replace_part(at, Part { ..plan.rig.parts[at], hold: value })}
      on.slide={plan.slide_part(at, Part { ..plan.rig.parts[at], hold: value })}
    />
    if not @covers.is_empty() {
      <label class="cover">
        "Ties covered by"
        <select
          aria-label="{@name}: ties covered by"
          value={part.cover}
          on.change={plan.replace_part(at, Part { ..plan.rig.parts[at], cover: value })}
        >
          <option value="">"nothing"</option>
          for cover in @covers { <option value={cover}>{plan.rig.name_of(cover)}</option> }
        </select>
      </label>
    }
    if warning(plan.voyage, at) is some(words) { <p class="caution">{words}</p> }
  </SliderCard>
}

view Tie(name: Str, job: Str, days: Days?, without: Str, on.choose: Days?, on.slide: Days) {
  <div class="tie">
    <label>
      <input
        type="checkbox"
        aria-label="{name}: {job} by a tie"
        checked={days is not none}
        on.change={on.choose(if checked { usual_tie } else { none })}
      />
      <span>{job}</span>
    </label>
    if days is some(length) {
      <Slider
        aria-label="{name}: slide days {job}"
        days={length}
        on.slide={on.slide(value)}
        on.settle={history.finish_sliding()}
      />
      <DaysField aria-label="{name}: days {job}" days={length} on.enter={on.choose(value)}/>
      <small>
        if length == 1 { "wet day" } else { "wet days" }
      </small>
    } else {
      <small class="untied">{without}</small>
    }
  </div>
}
