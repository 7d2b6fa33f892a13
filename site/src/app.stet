import widgets/tooltips
import ./state/plan
import ./state/playback
import ./views/errand { Advice, Brief, ErrandPicker }
import ./views/helm { Helm }
import ./views/postcard { Rack }
import ./views/chart { Chart }
import ./views/instruments { Instruments }
import ./views/workbench { Workbench }

view Page() {
  <div class="desk light">
    <header class="masthead">
      <h1>"The Bath Duck's Voyage"</h1>
      <ErrandPicker/>
    </header>
    <main>
      <section class="chart-table" aria-label="Chart"><Chart/><Instruments/></section>
      <aside class="cabin">
        <Brief/>
        <div class="scroll" key={(plan.errand, playback.is_launched)}>
          if playback.is_launched {
            <Rack/>
          } else {
            <Advice/>
            <Workbench/>
          }
        </div>
        <Helm/>
      </aside>
    </main>
    <tooltips.Tooltips/>
  </div>
}
