// Where the field's meters fall on a canvas.
import ../rules/weather { Day }
import ./pen { Pen }

// The strip of ground along the bottom, in pixels.
const ground_depth = 44.0

// However narrow the canvas is, it shows this many meters across, which takes in both fences.
const least_width = 68.0

// The stand is at this pixel, and a meter is `scale` pixels long.
pub data Camera { width: F64, stand_x: F64, ground_y: F64, scale: F64 }

pub fn Camera.new(width: F64, height: F64, day: Day) -> Camera {
  upright = Camera.fitting_height(width, height, day)
  Camera { ..upright, scale: min(upright.scale, width / least_width) }
}

pub fn Camera.fitting_height(width: F64, height: F64, day: Day) -> Camera {
  ground_y = height - ground_depth
  Camera { width, stand_x: width / 2.0, ground_y, scale: max(ground_y, 1.0) / F64(day.top + 15) }
}

pub fn Camera.x(self, meters: F64) -> F64 { @stand_x + meters * @scale }

pub fn Camera.y(self, meters: F64) -> F64 { @ground_y - meters * @scale }

// The same camera, moved sideways only as far as it takes to keep this place well in view.
pub fn Camera.following(self, meters: F64) -> Camera {
  x = @x(meters)
  Camera { ..self, stand_x: @stand_x + x.clamp(@width * 0.12, @width * 0.88) - x }
}

// How many meters it is from the stand to the further edge of the picture.
pub fn Camera.reach(self) -> F64 { max(@stand_x, @width - @stand_x) / @scale }

// How many meters show above the ground.
pub fn Camera.ceiling(self) -> F64 { @ground_y / @scale }

pub fn Camera.in_meters(self, pen: Pen, draw: fn()) {
  pen.placed(@stand_x, @ground_y, draw, scale: @scale, is_flipped: true)
}
