// Where the field's meters fall on a canvas.
import browser
import ../rules/survey { fence }
import ../rules/vector { Vector }
import ../rules/weather { Day }
import ./pen { Pen }

// The strip of ground along the bottom, in pixels.
const ground_depth = 44.0

// However narrow the canvas is, it shows this many meters across, which takes in both fences.
const least_width = 68.0

// In pixels: how far a marker reaches to each side, the room that's left around a path, and the
// column of the heights' labels.
const marker_reach = 7.0
const margin = 16.0
const labels_width = 86.0

// With fewer pixels to the meter than this, the heights' labels would run into each other.
const least_scale = 2.2

// The stand is at this pixel, and a meter is `scale` pixels tall. It's as wide too, unless the
// squeeze is below 1.
pub data Camera { width: F64, stand_x: F64, ground_y: F64, scale: F64, squeeze: F64 = 1.0 }

pub fn Camera.new(width: F64, height: F64, day: Day) -> Camera {
  upright = Camera.fitting_height(width, height, day)
  Camera { ..upright, scale: min(upright.scale, width / least_width) }
}

pub fn Camera.fitting_height(width: F64, height: F64, day: Day) -> Camera {
  ground_y = height - ground_depth
  Camera { width, stand_x: width / 2.0, ground_y, scale: max(ground_y, 1.0) / F64(day.top + 15) }
}

fn Camera.scale_across(self) -> F64 { @scale * @squeeze }

pub fn Camera.x(self, meters: F64) -> F64 { @stand_x + meters * @scale_across() }

pub fn Camera.y(self, meters: F64) -> F64 { @ground_y - meters * @scale }

// The same camera, moved sideways only as far as it takes to keep this place well in view.
pub fn Camera.following(self, meters: F64) -> Camera {
  x = @x(meters)
  Camera { ..self, stand_x: @stand_x + x.clamp(@width * 0.12, @width * 0.88) - x }
}

// The same camera, moved and pulled back only as far as it takes to show a whole path and both
// fences, with the path clear of the heights' labels.
pub fn Camera.showing(self, path: [Vector]) -> Camera {
  var left = 0.0, right = fence, top = 0.0
  for place in path {
    left = min(left, place.x)
    right = max(right, place.x)
    top = max(top, place.y)
  }

  // A path that fits keeps its scale, even if that leaves some of it among the labels.
  if @x(left) >= marker_reach and @x(right) <= @width - marker_reach and @y(top) >= 0.0 {
    (leftmost, rightmost) = @room_for_stand(left, right)
    return Camera { ..self, stand_x: max(@stand_x, min(leftmost, rightmost)) }
  }

  back = @pulled_back(left, right, top)
  (leftmost, rightmost) = back.room_for_stand(left, right)
  Camera { ..back, stand_x: min(max(@stand_x, leftmost), rightmost) }
}

// The pixels that the stand can be between, for a path that goes this far each way. The left fence
// is low enough to go under the labels.
fn Camera.room_for_stand(self, left: F64, right: F64) -> (F64, F64) {
  across = @scale_across()
  (max(labels_width - left * across, margin + fence * across), @width - margin - right * across)
}

// The picture keeps its shape for as long as the labels have room, and after that only narrows.
fn Camera.pulled_back(self, left: F64, right: F64, top: F64) -> Camera {
  for_peak = min(@scale, (@ground_y - margin) / top)
  for_path = (@width - labels_width - margin) / (right - left)
  for_fence = (@width - margin * 2.0) / (right + fence)
  across = min(for_peak, min(for_path, for_fence))
  scale = max(across, min(for_peak, least_scale))
  Camera { ..self, scale, squeeze: across / scale }
}

// How many meters it is from the stand to the further edge of the picture.
pub fn Camera.reach(self) -> F64 { max(@stand_x, @width - @stand_x) / @scale_across() }

// How many meters show above the ground.
pub fn Camera.ceiling(self) -> F64 { @ground_y / @scale }

pub fn Camera.in_meters(self, pen: Pen, draw: fn()) {
  pen.placed(@stand_x, @ground_y, scale: @scale, is_flipped: true, draw: () => {
    pen.context.scale(@squeeze, 1)
    draw()
  })
}
