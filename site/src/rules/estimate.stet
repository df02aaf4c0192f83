// Where the club expects a launch to land, going by what it knows.
import ./flight
import ./setup { Setup }
import ./survey { Attempt, Survey }
import ./weather { Day, spacing }
import ./winds { KnownWind }

// The place is in meters to the right of the stand. If it rests on a guess, `unread` is the lowest
// height whose wind hasn't been read. Otherwise that's none, and the place is certain.
pub data Estimate { x: F64, unread: Int? }

pub fn Estimate.is_over_fence(self) -> Bool { @x.abs() > survey.fence }

// A day that's complete has no next launch.
pub fn for_next(notebook: Survey, setup: Setup) -> Estimate? {
  if notebook.is_complete() { return none }
  after(notebook.day, notebook.attempts, setup)
}

// The estimate as it stood when one of the day's flights was launched. It isn't saved, since the
// flights before that one settle it.
pub fn at_launch(notebook: Survey, index: Int) -> Estimate {
  require 0 <= index < notebook.attempts.size

  after(notebook.day, notebook.attempts[..index], notebook.attempts[index].flight.setup)
}

fn after(day: Day, attempts: [Attempt], setup: Setup) -> Estimate {
  if attempts.first_where(attempt => attempt.flight.setup == setup) is some(same) {
    return Estimate { x: same.flight.landing().body.position.x, unread: none }
  }

  from_winds(winds.known_after(day, attempts), setup)
}

// This isn't told the day, so it has no other wind to give away.
pub fn from_winds(known: [KnownWind], setup: Setup) -> Estimate {
  imagined = flight.fly_in(setup, winds.idea(known))
  unread = winds.lowest_unread(known)
  is_certain = imagined.samples.all(sample => sample.height() <= F64(unread - spacing))
  Estimate { x: imagined.landing().body.position.x, unread: if is_certain { none } else { unread } }
}
