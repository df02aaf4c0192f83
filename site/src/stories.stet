// What the club knows at the start of each day.
import ./rules/weather { Day }

pub table forecast(day: Day) -> Str {
  :monday    => "Barely a breath of wind. Is the air hotter down by the grass, or up nearer the sun?"
  :tuesday   => "A steady breeze from the left, so tilt into it. What does wind do to the layers?"
  :wednesday => "Frost, and dead calm by the fence. But watch how the air is moving higher up."
  :thursday  => "The wind comes off the sea on the right, yet the clouds are going the other way."
  :friday    => "A cold, hard wind from the left, under a black sky. How deep does the cold go?"
}
