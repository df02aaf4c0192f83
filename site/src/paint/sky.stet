// Each day's sky, with the clouds and the streaks that show its wind. It's all drawn in meters.
import browser
import ../rules/weather { Day }
import ./camera { Camera }
import ./pen { Pen, scatter }

pub data Colors { horizon: Str, middle: Str, zenith: Str, cloud: Str, hills: Str, grass: Str }

pub fn colors(day: Day) -> Colors {
  (horizon, middle, zenith, cloud, hills, grass) = match day {
    :monday => ("#fdf3d3", "#9ad6f5", "#4aa5e8", "#ffffffdd", "#9fcf9a", "#74bd58")
    :tuesday => ("#e6ebe9", "#b9c7d2", "#8fa2b5", "#e4eaefcc", "#9bb5a2", "#6aa85c")
    :wednesday => ("#ffd2a1", "#d9aecb", "#6674b8", "#ffdcd0bb", "#a79cc0", "#a9c9bd")
    :thursday => ("#e9fbf6", "#86dbe6", "#2f9fd4", "#ffffffdd", "#c9d69a", "#86c25c")
    :friday => ("#ecd9a4", "#8391a3", "#424d68", "#39425ccc", "#6c8779", "#5b9450")
  }

  Colors { horizon, middle, zenith, cloud, hills, grass }
}

pub fn draw(pen: Pen, camera: Camera, day: Day, seconds: F64) {
  look = colors(day)
  reach = camera.reach()
  pen.blend(-reach, 0, reach * 2.0, camera.ceiling(), [look.horizon, look.middle, look.zenith])
  match day {
    :monday => draw_sun(pen, reach * 0.7, camera.ceiling() * 0.86)
    :wednesday => draw_sun(pen, reach * 0.45, 13)
    :thursday => draw_sun(pen, -reach * 0.55, camera.ceiling() * 0.9)
    :tuesday | :friday => {}
  }

  draw_clouds(pen, camera, day, seconds)
  draw_streaks(pen, camera, day, seconds)
}

fn draw_sun(pen: Pen, x: F64, y: F64) {
  for halo in [11.0, 8.0, 5.6] { pen.disc(x, y, halo, "#fff6c233") }
  pen.disc(x, y, 3.8, "#fff3b0")
}

fn draw_clouds(pen: Pen, camera: Camera, day: Day, seconds: F64) {
  count = if day is :tuesday | :friday { 11 } else { 4 }
  for i in 0..count {
    height = camera.ceiling() * (0.62 + 0.36 * scatter(i, 1))
    start = (F64(i) + scatter(i, 2) * 0.6) / F64(count)

    // Clouds are far off, so they seem slower than the wind.
    x = wrapped(start, day.wind_at(height) * seconds * 0.2, camera.reach() + 25.0)
    size = camera.ceiling() / 70.0 * (0.7 + scatter(i, 3) * F64(count) / 9.0)
    pen.placed(x, height, () => draw_cloud(pen, colors(day).cloud), scale: size)
  }
}

fn draw_cloud(pen: Pen, color: Str) {
  pen.context.begin_path()
  pen.context.round_rect(-9, 0, 18, 3.6, 1.8)
  for (x, radius) in [(-4.2, 2.8), (0.0, 4.0), (4.4, 2.5)] {
    pen.context.round_rect(x - radius, 0.2, radius * 2.0, radius * 2.0, radius)
  }

  pen.fill(color)
}

// Each streak moves with the true wind at its height, and is longer where that's stronger.
fn draw_streaks(pen: Pen, camera: Camera, day: Day, seconds: F64) {
  count = 44
  for i in 0..count {
    height = 3.0 + camera.ceiling() * F64(i) / F64(count)
    wind = day.wind_at(height)
    x = wrapped(scatter(i, 4), wind * seconds, camera.reach() + 8.0)
    y = height + 0.4 * (seconds + F64(i)).sin()
    pen.line([(x - wind * 0.8, y), (x, y)], "#ffffff66", 1.2 / camera.scale)
    pen.disc(x, y, 1.5 / camera.scale, "#ffffffcc")
  }
}

// What blows off one side comes back on the other. The start is a fraction of the way across.
fn wrapped(start: F64, traveled: F64, reach: F64) -> F64 {
  (start * reach * 2.0 + traveled).floor_mod(reach * 2.0) - reach
}
