// The school, its field and its neighbors, in meters. Small things are drawn larger than life.
import ../rules/survey { fence }
import ../rules/weather { Day }
import ./camera { Camera }
import ./colors { club_red, ink, off_white }
import ./pen { Pen, scatter }
import ./sky

pub fn draw(pen: Pen, camera: Camera, day: Day, seconds: F64) {
  wind = day.wind_at(6.0)
  draw_hills(pen, camera.reach(), sky.colors(day).hills)
  for i in 0..(camera.reach() / 17.0).to_int_clamped(1, 20) {
    for side in [-1.0, 1.0] {
      x = side * (fence + 9.0 + F64(i) * 17.0)
      pen.placed(x, 0, () => draw_house(pen, i + if side < 0.0 { 0 } else { 2 }))
      sway = wind * (0.012 + 0.005 * (seconds * 2.0 + x).sin())
      size = 0.8 + 0.4 * scatter(i, side.to_int_clamped())
      pen.placed(x + side * 8.5, 0, () => draw_tree(pen), scale: size, turn: sway)
    }
  }

  pen.placed(-13, 0, () => draw_school(pen), scale: 0.9)
  if day == :wednesday { draw_mist(pen, camera.reach()) }
  pen.placed(18, 0, () => draw_windsock(pen, day.wind_at(0.0), seconds))
  draw_field(pen, camera.reach(), sky.colors(day).grass)
  draw_fence(pen)
}

fn draw_hills(pen: Pen, reach: F64, color: Str) {
  for (rise, shift, opacity) in [(9.0, 0.0, "77"), (5.0, 2.4, "ff")] {
    var ridge: List<(F64, F64)> = [(reach, 0.0), (-reach, 0.0)]
    steps = (reach / 2.0).ceil().to_int_clamped(0, 200)
    for i in -steps..=steps {
      x = F64(i) * 2.0
      ridge.push((x, rise + 2.6 * (x / 13.0 + shift).sin() + (x / 5.3).sin() * 0.7))
    }

    pen.shape(ridge, color + opacity)
  }
}

fn draw_mist(pen: Pen, reach: F64) {
  pen.blend(-reach, 0, reach * 2.0, 26, ["#ffffff88", "#ffffff55", "#ffffff00"])
}

fn draw_house(pen: Pen, number: Int) {
  walls = ["#f4dcae", "#cfe0ea", "#f2c9bd", "#e4e6c8"]
  pen.box(1.6, 5, 0.9, 2.6, "#8c5a4a")
  pen.box(-3.6, 0, 7.2, 4.6, walls[number % 4])
  pen.shape(
    [(-4.3, 4.4), (0.0, 7.6), (4.3, 4.4)],
    if number % 2 == 0 { "#b2604c" } else { "#5d6f86" },
  )
  pen.box(-2.4, 0, 1.4, 2.8, "#7b5a48")
  pen.box(0.4, 1.6, 2, 1.6, "#7fa9c4")
}

fn draw_tree(pen: Pen) {
  pen.box(-0.4, -0.5, 0.8, 5, "#7a5a40")
  for (x, y, radius) in [(-1.6, 5.0, 2.2), (1.6, 5.2, 2.3), (0.0, 7.0, 2.6)] {
    pen.disc(x, y, radius, "#4c8f56")
  }

  pen.disc(-0.7, 7.3, 1.5, "#63a766")
}

fn draw_school(pen: Pen) {
  pen.box(-10, 0, 20, 6.4, "#cf7f62")
  pen.shape([(-10.7, 6.2), (-9.0, 8.4), (9.0, 8.4), (10.7, 6.2)], "#56627a")
  pen.box(-2.2, 0, 4.4, 10.4, "#dc9072")
  pen.shape([(-2.9, 10.2), (0.0, 13.2), (2.9, 10.2)], "#47526a")
  pen.disc(0, 8.2, 1.25, "#fffaf0")
  pen.line([(0.0, 9.1), (0.0, 8.2), (0.6, 7.9)], ink, 0.16)
  pen.box(-1.1, 0, 2.2, 3.8, "#3f6383", radius: 0.4)
  for x in [-8.9, -6.7, -4.5, 3.0, 5.2, 7.4] {
    pen.box(x, 2.6, 1.5, 2.5, "#fff6e3")
    pen.box(x + 0.18, 2.78, 1.14, 2.14, "#9cc4dc")
  }
}

// The sock hangs down in still air, and stands straight out in a wind of 6 meters a second.
fn draw_windsock(pen: Pen, wind: F64, seconds: F64) {
  pen.line([(0.0, 0.0), (0.0, 7.0)], "#5b6675", 0.22)
  lift = min(wind.abs() / 6.0, 1.0).sqrt() * 1.5 + 0.05 * (seconds * 7.0).sin()
  pen.placed(0, 6.8, turn: -lift.copysign(wind), draw: () => {
    for i in 0..5 {
      (top, half) = (-0.7 * F64(i), 0.6 - 0.07 * F64(i))
      stripe = [(-half, top), (half, top), (half - 0.07, top - 0.72), (0.07 - half, top - 0.72)]
      pen.shape(stripe, if i % 2 == 0 { "#f2652f" } else { "#ffffff" })
    }
  })
}

// The field is mown in stripes, and the ground outside it is darker.
fn draw_field(pen: Pen, reach: F64, grass: Str) {
  pen.box(-reach, -40, reach * 2.0, 40, grass)
  for x in [-reach, fence] { pen.box(x, -40, reach - fence, 40, "#17382a66") }
  for i in 0..5 { pen.box(-fence + F64(i) * 10.0, -40, 5, 40, "#ffffff1f") }
}

fn draw_fence(pen: Pen) {
  for y in [0.5, 1.2] { pen.line([(-fence, y), (fence, y)], "#f4efe2", 0.16) }
  for i in 0..=60 {
    pen.box(fence * (F64(i) / 30.0 - 1.0) - 0.16, 0, 0.32, 1.7, off_white)
  }

  for x in [-fence, fence] {
    pen.line([(x, -40.0), (x, 4.2)], off_white, 0.45)
    pen.shape([(x, 4.3), (x - 2.0.copysign(x), 3.6), (x, 2.9)], club_red)
  }
}
