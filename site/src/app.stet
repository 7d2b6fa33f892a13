import ./state/playback
import ./views/helm { Helm }
import ./views/postcard { Rack }
import ./views/chart { Chart }
import ./views/instruments { Instruments }
import ./views/workbench { Workbench }

view Page() {
  <div class="desk light">
    <header class="masthead"><h1>"The Bath Duck's Voyage"</h1></header>
    <main>
      <section class="chart-table" aria-label="Chart"><Chart/><Instruments/></section>
      <aside class="cabin">
        <div class="scroll" key={playback.is_launched}>
          if playback.is_launched { <Rack/> } else { <Workbench/> }
        </div>
        <Helm/>
      </aside>
    </main>
  </div>
}
