// The wide view of the field and the sky above it.
import ../rules/estimate { Estimate }
import ../rules/playback { Cue }
import ../rules/survey { Attempt, Survey }
import ../rules/vector { Vector }
import ../words
import ./camera { Camera }
import ./children
import ./colors { club_red, good_green }
import ./pen { Pen }
import ./pose { Pose }
import ./rocket
import ./schoolyard
import ./sky
import ./target
import ./trail

// At its true size the rocket would be a speck, so it's drawn this many meters long.
const rocket_length = 5.5

const faded_trails = 4

// The cue is the moment that's drawn, which may be one that was pointed at in a graph, and `played`
// is how far the show has got. The seconds keep the clouds and the wind moving.
pub data Scene {
  notebook: Frozen<Survey>,
  shown: Frozen<Attempt>?,
  cue: Cue?,
  played: Cue?,
  pose: Pose,
  estimate: Estimate?,
  seconds: F64,
}

// It follows the rocket until that lands, and then takes in the whole flight.
fn Scene.camera(self, width: F64, height: F64) -> Camera {
  usual = Camera(width, height, @notebook.day)
  if @shown is some(shown)
      and playback.seen_ms(shown.flight, @played) >= shown.flight.landing().ms {
    return usual.showing(shown.flight.samples.map(sample => sample.body.position))
  }

  usual.following(@pose.sample.body.position.x)
}

pub fn paint(pen: Pen, scene: Scene) {
  day = scene.notebook.day
  is_done = scene.notebook.is_complete()
  camera = scene.camera(pen.width, pen.height)

  // The sky is far away, so it stays put when the camera moves sideways.
  centered = Camera { ..camera, stand_x: pen.width / 2.0, squeeze: 1.0 }
  centered.in_meters(pen, () => sky.draw(pen, centered, day, scene.seconds))
  camera.in_meters(pen, () => {
    schoolyard.draw(pen, camera, day, scene.seconds)
    children.draw(pen, is_done or scene.pose.sample.height() > 0.0, scene.seconds)
    if is_done { children.draw_confetti(pen, scene.seconds) }
  })

  draw_wanted_heights(pen, camera, scene.notebook.value)
  attempts = scene.notebook.attempts
  for earlier in attempts[max(attempts.size - faded_trails, 0)..] {
    trail.draw_faded(pen, camera, earlier.flight)
  }

  if scene.estimate is some(expected) {
    taken = scene.shown.map(shown => trail.label_place(pen, camera, shown.flight))
    target.draw(pen, camera, expected, taken)
  }

  if scene.shown is some(shown) {
    trail.draw(pen, camera, shown.value, playback.seen_ms(shown.flight, scene.cue))
  }

  draw_rocket(pen, camera, scene.pose)
}

fn draw_wanted_heights(pen: Pen, camera: Camera, notebook: Survey) {
  for height in notebook.day.wanted_heights() {
    y = camera.y(F64(height))
    across = [(0.0, y), (pen.width, y)]
    if notebook.has_reading(height) {
      pen.line(across, "#ffffff44", 1)
      pen.tag("{height} m ✓", 0, y, good_green, "#fff")
    } else {
      pen.line(across, "#ffffffcc", 1.5, dashes: [7.0, 8.0])
      pen.tag("{height} m", 0, y, "#fff")
    }
  }
}

fn draw_rocket(pen: Pen, camera: Camera, pose: Pose) {
  position = pose.sample.body.position
  tilt = F64(pose.setup.tilt).to_radians()
  nozzle = drawn_nozzle(pose)
  camera.in_meters(pen, () => {
    pen.clip(-camera.reach(), 0, camera.reach() * 2.0, camera.ceiling())
    if not pose.is_launched { draw_aim(pen, tilt) }
    pen.placed(0, 0, () => rocket.draw_stand(pen, tilt), scale: rocket_length)
    pen.placed(nozzle.x, nozzle.y, () => rocket.draw(pen, pose), scale: rocket_length)
  })

  if position.y > camera.ceiling() {
    pen.tag("↑ {words.meters(position.y)}", camera.x(position.x), 16, "#fff")
  }
}

// Once it's clear of the ground, the oversized rocket is drawn with its thermometer at the true
// position, so that it never seems to touch a height that it didn't reach.
fn drawn_nozzle(pose: Pose) -> Vector {
  thermometer = Vector.leaning(pose.lean()) * 0.9 + Vector { y: rocket.clearance }
  pose.sample.body.position - thermometer * (rocket_length * min(pose.sample.height() / 9.0, 1.0))
}

fn draw_aim(pen: Pen, tilt: F64) {
  pen.placed(0, rocket.clearance * rocket_length, turn: tilt, draw: () => {
    for i in 0..5 {
      pen.disc(0, 7.5 + 1.8 * F64(i), 0.4 - 0.05 * F64(i), club_red)
    }
  })
}
