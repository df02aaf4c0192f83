// What the club knows of the day's wind.
import ./survey { Attempt, Survey }
import ./weather { Day }

// The speed is in meters a second toward the right.
pub data KnownWind { key height: Int, speed: F64 }

// The windsock's wind and then the notebook's, from the ground up.
pub fn known(notebook: Survey) -> List<KnownWind> {
  claim every height: Int {
    (height == 0 or notebook.has_earned(height)) == any wind in result { wind.height == height }
  }

  claim every wind in result {
    identical(wind.speed, notebook.day.wind_at(F64(wind.height)))
  }

  known_after(notebook.day, notebook.attempts)
}

pub fn known_after(day: Day, attempts: [Attempt]) -> List<KnownWind> {
  kept = attempts.flat_map(attempt => attempt.kept).sorted_by(reading => reading.height)
  var winds: List<KnownWind> = [KnownWind { height: 0, speed: day.wind_at(0.0) }]
  winds.append(kept.map(reading => KnownWind { height: reading.height, speed: reading.wind }))
  winds
}
