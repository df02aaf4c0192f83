// The estimate's mark on the ground. It's a hollow ring with a white label, where a real landing's
// marker and label are solid.
import browser
import math { tau }
import ../rules/estimate { Estimate }
import ./camera { Camera }
import ./colors { estimate_blue, estimate_warning }
import ./pen { Pen }

const label = "Next launch"

// `taken` is the place of the real landing's label, if there is one.
pub fn draw(pen: Pen, camera: Camera, expected: Estimate, taken: (F64, F64)?) {
  color = if expected.is_over_fence() { estimate_warning } else { estimate_blue }
  (x, y) = (camera.x(expected.x), camera.ground_y + 7.0)
  if has_room_for_label(pen, x, taken) { pen.tag(label, x, camera.ground_y + 24.0, "#fff", color) }

  mark_x = x.clamp(0.0, pen.width)
  if x == mark_x {
    pen.context.begin_path()
    pen.context.ellipse(x, y, 13, 5, 0, 0, tau)
    outline(pen, color)
  } else {
    pen.placed(mark_x, y, () => draw_pointer(pen, color), scale: 1.0.copysign(x))
  }
}

// An arrow that points right, up to the origin.
fn draw_pointer(pen: Pen, color: Str) {
  pen.trace([(-36.0, 0.0), (-4.0, 0.0), (-12.0, -6.0), (-4.0, 0.0), (-12.0, 6.0)])
  outline(pen, color)
}

// The white edge keeps it visible on any grass.
fn outline(pen: Pen, color: Str) {
  pen.stroke("#fff", 5.5)
  pen.stroke(color, 3)
}

// A label that was moved aside would seem to mark another place, so it's left out instead.
fn has_room_for_label(pen: Pen, x: F64, taken: (F64, F64)?) -> Bool {
  (other, other_half) = taken else return true
  (middle, half) = pen.tag_place(label, x)
  (middle - other).abs() > half + other_half
}
