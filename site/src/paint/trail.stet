// The line that a flight leaves in the sky, with the readings that it took on the way.
import ../rules/flight { Flight, Sample }
import ../rules/playback
import ../rules/survey { Attempt }
import ./camera { Camera }
import ./colors { bad_red, good_green, ink, logging_amber, reading_cream, water_blue }
import ./pen { Pen }

fn place(camera: Camera, sample: Sample) -> (F64, F64) {
  (camera.x(sample.body.position.x), camera.y(sample.height()))
}

pub fn draw_faded(pen: Pen, camera: Camera, flown: Flight) {
  pen.line(flown.samples.map(sample => place(camera, sample)), "#ffffff55", 1.5)
}

pub fn draw(pen: Pen, camera: Camera, attempt: Attempt, until_ms: Int) {
  for stretch in playback.stretches(attempt.flight, until_ms, sample => place(camera, sample)) {
    match stretch.phase {
      :thrust => pen.line(stretch.points, water_blue, 4)
      :logging => pen.line(stretch.points, logging_amber, 5)
      :coast | :drift => {
        // The white under the dots keeps them visible on a dark sky.
        pen.line(stretch.points, "#ffffffaa", 4.5, dashes: [0.5, 7.0])
        pen.line(stretch.points, ink, 2, dashes: [0.5, 7.0])
      }
    }
  }

  for reading in attempt.taken {
    if reading.ms > until_ms { continue }
    x = camera.x(attempt.flight.at(reading.ms).body.position.x)
    draw_reading(pen, x, camera.y(F64(reading.height)), until_ms - reading.ms)
  }

  if until_ms >= attempt.flight.landing().ms { draw_landing(pen, camera, attempt.flight) }
}

// A ring spreads from a reading that has just been taken.
fn draw_reading(pen: Pen, x: F64, y: F64, age_ms: Int) {
  spread = F64(age_ms) / 700.0
  if spread < 1.0 {
    pen.disc(x, y, 8.0 + 34.0 * spread, "rgb(255 220 90 / {1.0 - spread})")
  }

  pen.disc(x, y, 7, ink)
  pen.disc(x, y, 5, reading_cream)
}

fn draw_landing(pen: Pen, camera: Camera, flown: Flight) {
  x = camera.x(flown.landing_x())
  color = if survey.lands_inside(flown) { good_green } else { bad_red }
  y = camera.ground_y
  pen.shape([(x, y + 2.0), (x + 7.0, y + 16.0), (x - 7.0, y + 16.0)], color)
  pen.tag(landing_words(flown), x, y + 24.0, color, "#fff")
}

fn landing_words(flown: Flight) -> Str {
  if survey.lands_inside(flown) { "Landed inside" } else { "Over the fence" }
}

// The middle of the landing's label, and half of its width.
pub fn label_place(pen: Pen, camera: Camera, flown: Flight) -> (F64, F64) {
  pen.tag_place(landing_words(flown), camera.x(flown.landing_x()))
}
