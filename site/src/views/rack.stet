// The duck's postcards, and the rack that they arrive in.
import browser
import ../paint/side_view { paint_side_view, view_height, view_width }
import ../rules/postcards { Postcard, postcard }
import ../state/plan
import ../state/playback
import ./easel { Easel }

// The newest card is on top.
pub view Rack() {
  live cards = plan.entries.map(entry => postcard(plan.voyage, entry))
  live arrived = @cards.count(card => card.day <= playback.day)

  <section class="rack" aria-label="Postcards" aria-live="polite">
    for i in reverse 0..@arrived { <Card card={@cards[i]}/> }
  </section>
}

pub view Card(card: Postcard) {
  <article class="postcard">
    <Easel
      aria-hidden="true"
      subject={card.scene}
      width={view_width}
      height={view_height}
      on.paint={paint_side_view(value, card.scene, F64(card.day))}
    />
    <p class="postmark"><b>"Day {card.day}"</b><span>{card.date}</span></p>
    <h3>{card.title}</h3>
    <p class="message">{card.message}</p>
  </article>
}
