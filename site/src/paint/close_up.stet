// A camera that stays with the rocket, close enough to see the water and the air inside it. One
// unit here is the length of the rocket.
import math { pi }
import ../rules/bottle
import ../rules/weather { Day }
import ./colors { club_orange, club_red, ink }
import ./pen { Pen, scatter }
import ./pose { Pose }
import ./rocket
import ./sky

const units_per_meter = 2.0
const pump_x = -0.68

pub fn paint(pen: Pen, pose: Pose, day: Day) {
  look = sky.colors(day)
  pen.blend(0, 0, pen.width, pen.height, [look.middle, look.horizon])

  // The camera starts on the stand and the pump, moves to the middle of the rocket as that leaves
  // them, and pulls back to fit the parachute.
  scale = min(pen.height, pen.width) / (1.62 + 1.1 * pose.canopy())
  middle = 0.5 + 0.4 * pose.canopy()
  position = pose.sample.body.position * units_per_meter
  gone = min(position.length() / 2.0, 1.0)
  x = pen.width / 2.0 + (0.1 * (1.0 - gone) - middle * pose.lean().sin() * gone) * scale
  y = pen.height / 2.0 + (rocket.clearance + middle * pose.lean().cos() - 0.04) * scale
  pen.placed(x, y, scale: scale, is_flipped: true, draw: () => {
    draw_specks(pen, position.x, position.y)
    pen.placed(-position.x, -position.y, () => draw_launch_site(pen, pose))
    rocket.draw(pen, pose)
    pen.box(-9, -position.y - 9.0, 18, 9, look.grass)
  })
}

// Specks that hang still in the air make the rocket's speed visible.
fn draw_specks(pen: Pen, x: F64, y: F64) {
  for i in 0..22 {
    across = (scatter(i, 9) * 6.0 - x * 0.15).floor_mod(6.0) - 3.0
    up = (scatter(i, 10) * 5.0 - y * 0.15).floor_mod(5.0) - 2.0
    pen.disc(across, up, 0.012 + 0.014 * scatter(i, 11), "#ffffffaa")
  }
}

fn draw_launch_site(pen: Pen, pose: Pose) {
  hose = [(pump_x, 0.08), (pump_x + 0.14, 0.02), (-0.1, 0.02), (0.0, rocket.clearance)]
  pen.line(hose, ink, 0.025)
  rocket.draw_stand(pen, F64(pose.setup.tilt).to_radians())
  pen.placed(pump_x, 0, () => {
    grip = 0.52 + 0.24 * pose.handle
    pen.line([(0.0, 0.4), (0.0, grip)], "#8994a3", 0.025)
    pen.line([(-0.12, grip), (0.12, grip)], ink, 0.045)
    pen.box(-0.045, 0, 0.09, 0.47, club_orange, radius: 0.02)
    pen.box(-0.14, 0, 0.28, 0.035, ink, radius: 0.015)
    pen.placed(
      0,
      0.24,
      () => draw_gauge(pen, if pose.is_launched { 0 } else { pose.sample.bottle.pressure }),
    )
  })
}

// The needle reaches the red dot when the safety valve opens.
fn draw_gauge(pen: Pen, pressure: Int) {
  sweep = 1.5 * pi
  pen.disc(0, 0, 0.13, ink)
  pen.disc(0, 0, 0.112, "#fff")
  for i in 0..=8 {
    turn = sweep * (F64(i) / 8.0 - 0.5)
    (radius, color) = if i == 8 { (0.016, club_red) } else { (0.008, ink) }
    pen.disc(0.088 * turn.sin(), 0.088 * turn.cos(), radius, color)
  }

  needle = sweep * (F64(pressure) / F64(bottle.valve_pressure) - 0.5)
  pen.line([(0.0, 0.0), (0.085 * needle.sin(), 0.085 * needle.cos())], club_red, 0.016)
}
