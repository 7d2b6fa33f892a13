// A canvas that's painted afresh whenever its subject or its size changes.
import browser
import ../paint/strokes { Pen }

// Larger canvases than this are slow, and some phones refuse them.
const most_pixels_across = 3000.0

// This changes when the window moves to another screen, though no canvas's width may.
var pixel_ratio = 1.0

task follow_screen {
  loop {
    @pixel_ratio = window.device_pixel_ratio
    _ = await window.match_media("(resolution: {@pixel_ratio}dppx)").next_change()
  }
}

// `on.paint` draws in a space of `width` by `height`, however large the canvas is on the screen.
// `magnified` is how much a zoom has enlarged it.
pub view Easel<T: Equal + Copy + Owned>(
  subject: T,
  width: F64,
  height: F64,
  on.paint: Pen,
  magnified: F64 = 1.0,
  ...canvas,
) {
  var surface: HTMLCanvasElement? = none
  var shown_width = 0.0
  live pixels_across = min(@shown_width * @pixel_ratio * magnified, most_pixels_across).round()

  fn watch(canvas: HTMLCanvasElement) {
    @surface = canvas
    ResizeObserver(_ => @shown_width = F64(canvas.client_width)).observe(canvas)
  }

  task repaint {
    run while @pixels_across > 0.0
    restart on subject, @pixels_across

    canvas = @surface else return
    on.paint(clean_pen(canvas, @pixels_across / width, width, height) else return)
  }

  <canvas style.aspect-ratio={width / height} on.mount={watch(element)} ...></canvas>
}

fn clean_pen(canvas: HTMLCanvasElement, scale: F64, width: F64, height: F64) -> Pen? {
  (across, down) = ((width * scale).round(), (height * scale).round())
  if F64(canvas.width) != across or F64(canvas.height) != down {
    canvas.width = across
    canvas.height = down
  }

  pen = try canvas.get_context("2d")
  pen.set_transform(scale, 0, 0, scale, 0, 0)
  pen.clear_rect(0, 0, width + 1.0, height + 1.0)
  pen.line_cap = :round
  pen.line_join = :round
  pen
}
