// What the club knows of the day's wind, and what it guesses from that.
import ./survey { Attempt, Survey }
import ./weather { Day, Wind, spacing }

// The speed is in meters a second toward the right.
pub data KnownWind { key height: Int, speed: F64 }

// The windsock's wind and then the notebook's, from the ground up.
pub fn known(notebook: Survey) -> List<KnownWind> {
  claim every height: Int {
    (height == 0 or notebook.has_earned(height)) == any wind in result { wind.height == height }
  }

  claim every wind in result {
    identical(wind.speed, notebook.day.wind_at(F64(wind.height)))
  }

  known_after(notebook.day, notebook.attempts)
}

// The same, going by just these flights.
pub fn known_after(day: Day, attempts: [Attempt]) -> List<KnownWind> {
  claim result.size > 0 and result[0].height == 0
  claim every attempt in attempts {
    every reading in attempt.kept {
      any wind in result { wind.height == reading.height }
    }
  }

  claim every wind in result {
    wind.height == 0 and identical(wind.speed, day.wind_at(0.0)) or any attempt in attempts {
      any reading in attempt.kept {
        wind.height == reading.height and identical(wind.speed, reading.wind)
      }
    }
  }

  kept = survey.kept_readings(attempts)
  var winds: List<KnownWind> = [KnownWind { height: 0, speed: day.wind_at(0.0) }]
  winds.append(kept.map(reading => KnownWind { height: reading.height, speed: reading.wind }))
  winds
}

// The club's idea of the wind. Every known height is a level, so the levels lose nothing of it.
pub fn idea(winds: [KnownWind]) -> Wind {
  claim every level in 0..9 { identical(result.levels[level], speed_at(winds, level * 10)) }

  var levels = [0.0; 9]
  for level in 0..levels.size { levels[level] = speed_at(winds, level * spacing) }
  Wind { levels }
}

// It changes in a straight line between two known heights, and stays the same above the highest.
fn speed_at(winds: [KnownWind], height: Int) -> F64 {
  if winds.first_where(it => it.height == height) is some(wind) { return wind.speed }
  below = winds.last_where(it => it.height < height) else panic("the ground's wind is known")
  above = winds.first_where(it => it.height > height) else return below.speed
  fraction = F64(height - below.height) / F64(above.height - below.height)
  below.speed + (above.speed - below.speed) * fraction
}

// Until the day is complete, this is one of its wanted heights.
pub fn lowest_unread(winds: [KnownWind]) -> Int {
  claim result >= 0 and result % 10 == 0 and every wind in winds { wind.height != result }
  claim every lower in 0..result {
    lower % 10 != 0 or any wind in winds { wind.height == lower }
  }

  var height = 0
  while winds.any(wind => wind.height == height) { height += spacing }
  height
}
