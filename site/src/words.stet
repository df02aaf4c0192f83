// How each kind of figure is written, so that it reads the same everywhere.
import ./rules/bottle { Bottle }

// This rounds down, so that a rocket that just missed 30 m isn't said to have reached it.
pub fn meters(length: F64) -> Text { "{((length * 10.0).floor() / 10.0).to_fixed(1)} m" }

pub fn seconds(ms: Int) -> Text { "{(F64(ms) / 1000.0).to_fixed(1)} s" }

pub fn side(x: F64) -> Str {
  if x < 0.0 { "left" } else { "right" }
}

// This rounds outward, so that a landing just past the fence isn't said to be on it.
pub fn landing(x: F64) -> Text {
  if x.abs() < 0.5 { "at the stand" } else { "{x.abs().ceil().to_fixed(0)} m {side(x)}" }
}

pub fn tilt(degrees: Int) -> Text {
  if degrees == 0 { "upright" } else { "{degrees.abs()}° {side(F64(degrees))}" }
}

pub fn strokes(count: Int) -> Text { count.with_noun("stroke", "strokes") }

pub fn bar(contents: Bottle) -> Text { "{contents.bar().to_fixed(1)} bar" }

pub fn celsius(degrees: F64) -> Text { "{degrees.to_fixed(1)} °C" }

pub fn wind_speed(speed: F64) -> Text {
  if speed == 0.0 { "calm" } else { "{speed.abs().to_fixed(1)} m/s" }
}

pub fn wind(speed: F64) -> Text {
  if speed == 0.0 { wind_speed(speed) } else { "{wind_speed(speed)} to the {side(speed)}" }
}

pub fn level(height: Int) -> Text {
  if height == 0 { "the ground" } else { "{height} m" }
}

pub fn heights(all: [Int]) -> Text {
  last = all.last() else return "none"
  earlier = all[..all.size - 1].map(height => "{height}")
  if earlier.is_empty() { "{last} m" } else { "{earlier.join(", ")} and {last} m" }
}

expect heights([10]) == "10 m" and heights([10, 20, 30]) == "10, 20 and 30 m"
expect meters(29.97) == "29.9 m"
expect [0.2, -25.01].map(x => landing(x)) == ["at the stand", "26 m left"]
