// How to play, in a page.
import icons { Icon }
import ../rules/rig { Kind, longest_tie }
import ./leaflet { Leaflet }
import ./workbench { Emblem }

pub view Guide() {
  var is_open = false

  <button class="tool" on.click={@is_open = true}><Icon name={icons.life_buoy}/>"Help"</button>
  if @is_open {
    <Leaflet title="Notes for the armchair navigator" on.close={@is_open = false}>
      <p>
        "A duck can't steer. But the wind, the surface and the deep all go different ways, so choose which of them "
        "carries it, and when that changes. The dotted line on the chart is the course that your rig will take."
      </p>
      <h3>"Three ways to travel"</h3>
      <dl>
        <Note kind={:sail} title="The wind" class="tint-wind">
          "An open sail catches it. It blows east in mid-spring, north in summer, west in autumn and south in winter."
        </Note>
        <Note kind={:anchor} title="The surface" class="tint-surface">
          "An open anchor grips it. It wheels clockwise, and slowly out toward the shores."
        </Note>
        <Note kind={:weight} title="The deep" class="tint-deep">
          "Each weight sinks one anchor down to it. It winds the other way, in toward the Plughole. "
          "A weight with no anchor just holds the duck low, out of the wind."
        </Note>
      </dl>
      <h3>"Ties"</h3>
      <ul>
        <li>
          "A tie dissolves after the number of wet days that you choose, up to {longest_tie}."
        </li>
        <li>"A " <b>"folded"</b> " part does nothing until its tie goes, and then it opens."</li>
        <li>
          "A "
          <b>"held"</b>
          " part drops when its tie goes, and never returns. That tie is inside the fold, so it starts counting when the part opens."
        </li>
        <li>
          "Ties that are " <b>"covered"</b> " by another part stay dry until that part drops. "
          "A cover doesn't hold a part shut, so a covered part with no fold is open from the launch."
        </li>
      </ul>
      <h3>"Orders"</h3>
      <ul>
        <li>
          "Before the launch, click or tap the course to pick a day, or use the timeline. A knot or its tag picks its own day."
        </li>
        <li>
          "Then order a new part to open, or an open one to drop. At a knot, you can move what happens there to another day. "
          "The page works out the ties and covers, and all the other gear keeps its days."
        </li>
        <li>
          "A part that the rig already has gets a button too, such as “Open Anchor B”, on any day when it isn't open. "
          "It keeps its holding tie, so one that's held 40 days is out for 40 days from then. One that has dropped can't come back."
        </li>
        <li>
          "Each button says where the duck would land, or why the order can't be given. Point at it or focus it to see "
          "that course. Undo takes a whole order back."
        </li>
      </ul>
      <h3>"Shower caps"</h3>
      <p>
        "A cap only covers ties, so that they can wait longer than {longest_tie} days. It's never folded and doesn't alter "
        "the drift, but it takes one of the six places. You can add one by hand. An order adds, reties or removes caps, to "
        "leave as few as will do."
      </p>
      <p>"Drag along the timeline to see the duck and the weather on any day."</p>
    </Leaflet>
  }
}

view Note(kind: Kind, title: Str, children: view(), ...div) {
  <div ...>
    <dt><Emblem kind={kind}/>{title}</dt>
    <dd>children()</dd>
  </div>
}
