import widgets/dialog
import widgets/toasts
import widgets/tooltips
import ./rules/logbook { Logbook }
import ./state/desk
import ./state/keys
import ./state/sailing
import ./views/album { Album }
import ./views/chart { Chart }
import ./views/errand { Advice, Brief, ErrandPicker }
import ./views/guide { Guide }
import ./views/helm { Helm }
import ./views/instruments { Instruments }
import ./views/orders { Orders }
import ./views/rack { Rack }
import ./views/sharing { ShareButton }
import ./views/workbench { Workbench }

// Whatever is pressed, a rig is only discarded after a yes.
claim before Logbook.discard(_, _) { dialog.confirm returned true }

view Page() {
  <div class="desk light" on.keydown={keys.press(event)}>
    <header class="masthead">
      <hgroup>
        <h1>"The Bath Duck's Voyage"</h1>
        <p>"It can't steer, but its ties dissolve."</p>
      </hgroup>
      <ErrandPicker/>
      <div class="tools"><Album/><ShareButton/><Guide/></div>
    </header>
    <main>
      <section class="chart-table" aria-label="Chart"><Chart/><Instruments/></section>
      <aside class="cabin">
        <Brief/>
        <div class="scroll" key={(desk.errand, sailing.is_launched)}>
          if sailing.is_launched {
            <Rack/>
          } else {
            <Advice/>
            <Orders/>
            <Workbench/>
          }
        </div>
        <Helm/>
      </aside>
    </main>
    <tooltips.Tooltips/>
    <toasts.ToastList/>
    <dialog.ConfirmDialog/>
  </div>
}
