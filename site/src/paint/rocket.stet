// The bottle rocket, one unit long, with its nozzle at the origin and its nose pointing up.
import browser
import math { pi }
import ../rules/bottle
import ../rules/logger
import ./colors { club_orange, club_red, ink, logging_amber, off_white, water_blue }
import ./pen { Pen, scatter }
import ./pose { Pose }

const radius = 0.125
const shoulder = 0.24
const top = 0.8

// The stand holds the nozzle this far off the ground.
pub const clearance = 0.16

pub fn draw(pen: Pen, pose: Pose) {
  pen.placed(0, clearance, turn: pose.lean(), draw: () => {
    if pose.is_thrusting() { draw_jet(pen, pose) }
    if pose.canopy() > 0.0 { draw_parachute(pen, pose) }
    for side in [-1.0, 1.0] {
      fin = [(0.11, 0.42), (0.28, 0.14), (0.28, -0.04), (0.08, 0.16)]
      pen.shape(fin.map(((x, y)) => (x * side, y)), club_red)
    }

    draw_bottle(pen, pose)
    pen.box(-0.05, -0.02, 0.1, 0.06, club_orange, radius: 0.015)
    if pose.canopy() > 0.0 { draw_thermometer(pen, pose) } else { draw_nose(pen) }
  })
}

pub fn draw_stand(pen: Pen, lean: F64) {
  pen.placed(0, clearance, () => pen.line([(0.0, 0.0), (0.0, 0.7)], "#6b7686", 0.03), turn: lean)
  pen.line([(-0.24, 0.01), (0.0, clearance), (0.24, 0.01)], "#8a5f3c", 0.045)
}

fn trace_bottle(pen: Pen) {
  pen.trace([(-0.04, 0.0), (-0.04, 0.08)])
  pen.context.quadratic_curve_to(-radius, 0.14, -radius, shoulder)
  pen.context.line_to(-radius, top)
  pen.context.line_to(radius, top)
  pen.context.line_to(radius, shoulder)
  pen.context.quadratic_curve_to(radius, 0.14, 0.04, 0.08)
  pen.context.line_to(0.04, 0)
  pen.context.close_path()
}

// The air is a dot for each stroke, so the dots spread out as the water leaves.
fn draw_bottle(pen: Pen, pose: Pose) {
  contents = pose.sample.bottle
  level = 0.1 + (top - 0.1) * F64(contents.water) / F64(bottle.capacity)
  pen.context.save()
  trace_bottle(pen)
  pen.fill("#f2fbffee")
  pen.context.clip()
  if contents.water > 0 { pen.box(-radius, 0, radius * 2.0, level, water_blue) }
  if not contents.is_spent() or not pose.is_launched {
    for i in 0..pose.setup.strokes {
      y = level + (top - level) * (0.05 + 0.9 * scatter(i, 6))
      pen.disc((scatter(i, 5) - 0.5) * radius * 1.7, y, 0.011, "#7d8fa8")
    }
  }

  pen.box(-0.09, shoulder, 0.025, 0.5, "#ffffff88", radius: 0.012)
  pen.context.restore()
  trace_bottle(pen)
  pen.stroke(ink, 0.016)
}

fn draw_nose(pen: Pen) {
  pen.trace([(-radius - 0.008, top - 0.02)])
  pen.context.quadratic_curve_to(-radius, 0.97, 0, 1.08)
  pen.context.quadratic_curve_to(radius, 0.97, radius + 0.008, top - 0.02)
  pen.fill(club_red)
}

// Its lamp is lit while the logger runs.
fn draw_thermometer(pen: Pen, pose: Pose) {
  is_lit = logger.is_logging(pose.setup, pose.sample.ms)
  pen.box(-0.07, top, 0.14, 0.08, ink, radius: 0.02)
  if is_lit { pen.disc(0, top + 0.1, 0.13, logging_amber + "66") }
  pen.disc(0, top + 0.1, 0.045, if is_lit { logging_amber } else { "#c3cad4" })
}

fn draw_parachute(pen: Pen, pose: Pose) {
  half = if pose.is_lying_down() { 0.14 } else { 0.1 + 0.55 * pose.canopy() }
  hem = top + 0.3 + 0.4 * pose.canopy()
  for x in [-1.0, -0.4, 0.4, 1.0] { pen.line([(0.0, top), (x * half, hem)], ink + "aa", 0.012) }
  for (width, color) in [(1.0, club_red), (0.66, off_white), (0.26, club_red)] {
    pen.context.begin_path()
    pen.context.ellipse(0, hem, half * width, 0.46, 0, 0, pi)
    pen.fill(color)
  }
}

fn draw_jet(pen: Pen, pose: Pose) {
  length = 0.4 + pose.sample.bottle.bar() * 0.35
  pen.shape([(-0.03, 0.0), (0.03, 0.0), (0.07, -length), (-0.07, -length)], water_blue + "bb")
  for i in 0..36 {
    along = (scatter(i, 7) + pose.sample.seconds() * 9.0).floor_mod(1.0)
    x = (scatter(i, 8) - 0.5) * along * 0.5
    color = if i % 3 == 0 { "#ffffff" } else { "#6fbdf5" }
    pen.disc(x, -along * length * 1.3, 0.015 + 0.035 * along, color)
  }
}
