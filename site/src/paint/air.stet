// The picture of the air: a layer for each wanted height, which gets its color once it's been read,
// a line through the temperatures, and a column of the known winds. Its heights line up with the
// field's, at its usual scale.
import ../rules/logger { Reading }
import ../rules/survey { Survey }
import ../rules/weather { Day, spacing }
import ../rules/winds { KnownWind }
import ../words
import ./camera { Camera }
import ./colors { ink, label_gray }
import ./pen { Pen }

// The temperatures leave this many pixels for the heights on one side, and the winds on the other.
const left = 66.0
const right = 90.0

const blank = "#eef1f5"

// The ends of the temperature axis, in whole degrees.
data Scale { cold: F64, warm: F64 }

// The axis is at least 4 degrees long, so that air that hardly changes looks that way.
fn Scale.of_day(day: Day) -> Scale {
  all = day.wanted_heights().map(height => day.temperature_at(F64(height)))
  (least, most) = (all.min() else 0.0, all.max() else 0.0)
  middle = ((least + most) / 2.0).round()
  half = max(max(most - middle, middle - least).ceil(), 2.0)
  Scale { cold: middle - half, warm: middle + half }
}

fn Scale.fraction(self, celsius: F64) -> F64 { (celsius - @cold) / (@warm - @cold) }

fn Scale.x(self, pen: Pen, celsius: F64) -> F64 {
  left + (pen.width - left - right) * @fraction(celsius)
}

// Blue for the cold end, cream in the middle and orange for the warm end.
fn Scale.color(self, celsius: F64) -> Text {
  warmth = @fraction(celsius) * 2.0 - 1.0
  (red, green, blue) = if warmth < 0.0 { (96.0, 170.0, 240.0) } else { (250.0, 130.0, 70.0) }
  mix = warmth.abs()
  "rgb({252.0 + (red - 252.0) * mix} {238.0 + (green - 238.0) * mix} {200.0 + (blue - 200.0) * mix})"
}

pub fn paint(pen: Pen, notebook: Survey) {
  camera = Camera.fitting_height(pen.width, pen.height, notebook.day)
  scale = Scale.of_day(notebook.day)
  readings = notebook.readings()
  for height in notebook.day.wanted_heights() {
    reading = readings.first_where(it => it.height == height)
    draw_layer(pen, camera, height, reading.map(it => scale.color(it.celsius)))
  }

  draw_ground(pen, camera)
  draw_curve(pen, camera, scale, readings)
  for wind in winds.known(notebook) { draw_wind(pen, camera, wind) }
  draw_axis(pen, camera, scale)
}

fn draw_layer(pen: Pen, camera: Camera, height: Int, color: Text?) {
  y = camera.y(F64(height))
  thickness = F64(spacing) * camera.scale
  pen.box(
    8,
    y - thickness / 2.0 + 1.0,
    pen.width - 16.0,
    thickness - 2.0,
    color else blank,
    radius: 6,
  )
  pen.text("{height} m", 16, y, if color is none { label_gray } else { ink }, :left)
  if color is none {
    pen.text("?", (left + pen.width - right) / 2.0, y, label_gray)
  }
}

fn draw_ground(pen: Pen, camera: Camera) {
  pen.box(8, camera.ground_y - 16.0, pen.width - 16.0, 31, blank, radius: 6)
  pen.text("Wind at the ground", 16, camera.ground_y, ink, :left)
}

// The speed goes over an arrow that points downwind. Even the lightest wind has room for a head.
fn draw_wind(pen: Pen, camera: Camera, wind: KnownWind) {
  (x, y) = (pen.width - 44.0, camera.y(F64(wind.height)))
  if wind.speed == 0.0 { return pen.text(words.wind_speed(wind.speed), x, y) }

  pen.text(words.wind_speed(wind.speed), x, y - 6.0)
  half = 4.0 + 3.5 * wind.speed.abs()
  pen.placed(x, y + 7.0, scale: 1.0.copysign(wind.speed), draw: () => {
    pen.line([(1.0 - half, 0.0), (half - 5.0, 0.0)], ink, 2)
    pen.shape([(half, 0.0), (half - 6.0, -4.0), (half - 6.0, 4.0)], ink)
  })
}

// The line is dashed across heights that haven't been read, where it's only a guess.
fn draw_curve(pen: Pen, camera: Camera, scale: Scale, readings: [Reading]) {
  points = readings.map(it => (scale.x(pen, it.celsius), camera.y(F64(it.height))))
  for i in 1..readings.size {
    is_guess = readings[i].height - readings[i - 1].height > spacing
    pen.line(points[i - 1..=i], ink, 2, dashes: if is_guess { [1.0, 6.0] } else { [] })
  }

  for i, (x, y) in points {
    pen.disc(x, y, 6, ink)
    pen.disc(x, y, 3.8, "#fff")
    side = if scale.fraction(readings[i].celsius) < 0.5 { 1.0 } else { -1.0 }
    pen.tag(words.celsius(readings[i].celsius), x + side * 42.0, y, "#ffffffdd")
  }
}

fn draw_axis(pen: Pen, camera: Camera, scale: Scale) {
  for i in 0..40 {
    celsius = scale.cold + (scale.warm - scale.cold) * F64(i) / 40.0
    width = (pen.width - left - right) / 40.0 + 1.0
    pen.box(scale.x(pen, celsius), camera.ground_y + 19.0, width, 6, scale.color(celsius))
  }

  for celsius in [scale.cold, (scale.cold + scale.warm) / 2.0, scale.warm] {
    pen.text("{celsius.to_fixed(0)} °C", scale.x(pen, celsius), camera.ground_y + 34.0, label_gray)
  }
}

expect Scale.of_day(:monday) == Scale { cold: 21.0, warm: 25.0 }
expect Scale.of_day(:wednesday) == Scale { cold: -3.0, warm: 5.0 }
