// What the club knows at the start of each day, and what it has found out by the end.
import ./rules/weather { Day }

pub table forecast(day: Day) -> Str {
  :monday    => "Barely a breath of wind. Is the air hotter down by the grass, or up nearer the sun?"
  :tuesday   => "A steady breeze from the left, so tilt into it. What does wind do to the layers?"
  :wednesday => "Frost, and dead calm by the fence. But watch how the air is moving higher up."
  :thursday  => "The wind comes off the sea on the right, yet the clouds are going the other way."
  :friday    => "A cold, hard wind from the left, under a black sky. How deep does the cold go?"
}

pub table discovery(day: Day) -> Str {
  :monday    => "The air is heated from below"
  :tuesday   => "Wind stirs the air smooth"
  :wednesday => "The air is upside down"
  :thursday  => "The sea slides in underneath"
  :friday    => "The storm's cold breath"
}

pub table explanation(day: Day) -> Str {
  :monday    => "Sunlight passes through the air and warms the ground. The ground then warms the air that's closest to it."
  :tuesday   => "The breeze mixes the layers, so all that's left is the cooling of rising air: a degree in every 100 m."
  :wednesday => "The ground lost its heat overnight, and cold air pooled on it under a warm lid. That's called an inversion."
  :thursday  => "Cool sea air is heavier than the land's. It flows in below 40 m, and the warm air flows back out above it."
  :friday    => "Air that the rain has chilled spreads ahead of a storm, and wedges under the warm air. That's a gust front."
}
