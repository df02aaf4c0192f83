// The five days of the club's week, and the air above the field on each of them.
import json { Json }

// The top is the highest wanted reading, in meters. The allowance is in pump strokes, and so is
// the par, which is the most that a survey can use and still earn three stars.
pub table Day | label: Str  | title: Str     | top: Int | allowance: Int | par: Int {
  monday      | "Monday"    | "Sunshine"     | 40       | 100            | 45
  tuesday     | "Tuesday"   | "Gray breeze"  | 50       | 130            | 60
  wednesday   | "Wednesday" | "Frosty dawn"  | 60       | 150            | 75
  thursday    | "Thursday"  | "Sea breeze"   | 70       | 190            | 100
  friday      | "Friday"    | "Storm coming" | 80       | 230            | 125
}

pub Day is Json

// The club wants a reading at every multiple of this many meters.
pub const spacing = 10

pub spec fn Day.wants(self, height: Int) -> Bool { 10 <= height <= @top and height % 10 == 0 }

pub fn Day.wanted_heights(self) -> List<Int> {
  claim every height: Int { result.has(height) == @wants(height) }

  List.filled_by(@top / spacing, i => (i + 1) * spacing)
}

// In degrees Celsius, at the ground and then at every 10 meters.
table temperatures(day: Day) -> [F64; 9] {
  :monday    => [26.0, 23.4, 22.5, 22.0, 21.7, 21.5, 21.4, 21.3, 21.2]
  :tuesday   => [14.3, 14.2, 14.1, 14.0, 13.9, 13.8, 13.7, 13.6, 13.5]
  :wednesday => [-3.0, -2.1, -1.4, 0.6, 2.9, 3.6, 3.5, 3.4, 3.3]
  :thursday  => [18.6, 17.8, 17.5, 17.4, 18.9, 21.6, 22.1, 22.0, 21.9]
  :friday    => [13.5, 13.0, 12.8, 12.7, 12.9, 13.6, 15.9, 18.2, 18.6]
}

// In meters a second toward the right, at the same heights.
table winds(day: Day) -> [F64; 9] {
  :monday    => [0.6, 1.0, 1.3, 1.5, 1.6, 1.7, 1.7, 1.8, 1.8]
  :tuesday   => [2.4, 3.4, 3.9, 4.2, 4.4, 4.5, 4.6, 4.7, 4.7]
  :wednesday => [0.0, -0.2, -0.6, -2.5, -5.5, -7.0, -7.2, -7.0, -6.8]
  :thursday  => [-3.2, -4.6, -4.8, -3.8, -0.8, 2.6, 4.2, 4.6, 4.7]
  :friday    => [4.0, 5.4, 5.8, 5.6, 4.8, 3.0, 0.2, -3.0, -4.4]
}

pub fn Day.temperature_at(self, height: F64) -> F64 { value_at(temperatures(self), height) }

// A wind to fly in, which is a day's own or the club's idea of it. Its levels are the tables'.
pub data Wind { levels: [F64; 9] }

pub fn Wind.at(self, height: F64) -> F64 { value_at(@levels, height) }

pub fn Day.wind(self) -> Wind { Wind { levels: winds(self) } }

pub fn Day.wind_at(self, height: F64) -> F64 { @wind().at(height) }

// Above the last level, the air is the same as at that level.
fn value_at(levels: [F64; 9], height: F64) -> F64 {
  position = (height / F64(spacing)).clamp(0.0, 8.0)
  below = position.to_int_clamped(0, 7)

  // Right on a level, the next one up plays no part.
  if position == F64(below) { return levels[below] }
  levels[below] + (levels[below + 1] - levels[below]) * (position - F64(below))
}

// A wind that's the day's at each level up to a line is the day's at every height up to there.
pub proof fn agrees_up_to(wind: Wind, day: Day, line: Int, height: F64) {
  require 0 <= line < 80 and line % 10 == 0 and height <= F64(line)
  require every level in 0..=line / 10 {
    identical(wind.levels[level], day.wind_at(F64(level * 10)))
  }

  claim identical(wind.at(height), day.wind_at(height))

  stays_under(height, line / 10)
  prove every level in 0..=line / 10 { identical(wind.levels[level], winds(day)[level]) } by {
    is_exact_on_level(winds(day), level)
  }
}

proof fn is_exact_on_level(levels: [F64; 9], level: Int) {
  require 0 <= level < 8
  claim identical(value_at(levels, F64(level * 10)), levels[level])
}

// Rounding never brings in a level above the line.
proof fn stays_under(height: F64, level: Int) {
  require 0 <= level < 8 and height <= F64(level * 10)

  spec position = (height / F64(spacing)).clamp(0.0, 8.0)
  spec below = position.to_int_clamped(0, 7)
  claim below < level or below == level and position == F64(below)

  cases level
  cases height == F64(level * 10)
  prove height / 10.0 <= F64(level)
  prove position <= F64(level)
}
