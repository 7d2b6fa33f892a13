// The clock for waves and darts, which move even while the voyage's own time stands still.

pub var seconds = 0.0

task tick {
  if Window.matches_media("(prefers-reduced-motion: reduce)") { return }
  first_frame = await Window.next_frame()
  loop {
    @seconds = ((await Window.next_frame()) - first_frame) / 1000.0
  }
}
