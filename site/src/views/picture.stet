import browser
import ../paint/pen { Pen }

// A canvas that's sized by CSS, and is painted again whenever its subject or its size changes.
pub view Picture<T: Equal + Copy + Owned>(subject: T, label: Str, on.paint: Pen, ...canvas) {
  var surface: HTMLCanvasElement? = none
  var size = (0.0, 0.0)

  fn measure(element: HTMLCanvasElement) {
    @surface = element
    @size = (F64(element.client_width), F64(element.client_height))
  }

  task repaint {
    restart on subject, @size

    (width, height) = @size
    element = @surface else return
    if width > 0.0 and height > 0.0 and blank_pen(element, width, height) is some(pen) {
      on.paint(pen)
    }
  }

  <canvas
    role="img"
    aria-label={label}
    on.mount={ResizeObserver(_ => measure(element)).observe(element)}
    ...
  ></canvas>
}

// The canvas gets a pixel for each of the screen's, so that lines are sharp.
fn blank_pen(canvas: HTMLCanvasElement, width: F64, height: F64) -> Pen? {
  ratio = window.device_pixel_ratio
  (across, down) =
    ((width * ratio).round().to_int_clamped(), (height * ratio).round().to_int_clamped())
  if canvas.width != across { canvas.width = across }
  if canvas.height != down { canvas.height = down }
  context = try canvas.get_context("2d")
  context.set_transform(ratio, 0, 0, ratio, 0, 0)
  context.clear_rect(0, 0, width, height)
  Pen { context, width, height }
}
