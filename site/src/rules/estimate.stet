// Where the club expects a launch to land, going by what it knows.
import ./flight
import ./setup { Setup }
import ./survey { Attempt, Survey }
import ./weather { Day, spacing }
import ./winds { KnownWind }

// The place is in meters to the right of the stand. If it rests on a guess, `unread` is the lowest
// height whose wind hasn't been read. Otherwise that's none, and the place is certain.
pub data Estimate { x: F64, unread: Int? }

pub fn Estimate.is_over_fence(self) -> Bool { not survey.is_inside_fence(@x) }

// A day that's complete has no next launch.
pub fn for_next(notebook: Survey, setup: Setup) -> Estimate? {
  spec is_repeat = any attempt in notebook.attempts { attempt.flight.setup == setup }
  claim (result is none) == notebook.is_complete()

  // "Will land" is exactly where that launch lands.
  claim if result is some(it) and it.unread is none {
    identical(it.x, flight.fly(setup, notebook.day).landing().body.position.x)
  }

  // It repeats a landing that's in the logbook, or else comes from the known winds alone.
  claim if result is some(it) {
    if is_repeat {
      it.unread is none
    } else {
      identical(it, from_winds(winds.known(notebook), setup))
    }
  }

  // A height that it names is the lowest wanted one that's unread.
  claim if result is some(it) and it.unread is some(named) { is_lowest_missing(notebook, named) }

  if notebook.is_complete() { return none }

  prove if winds.known(notebook) returns known and winds.lowest_unread(known) returns unread {
    is_lowest_missing(notebook, unread)
  }

  prove if flight.fly(setup, notebook.day) returns real
      and winds.known(notebook) returns known
      and from_winds(known, setup) returns it
      and it.unread is none {
    identical(flight.fly_in(setup, winds.idea(known)), real)
  } by {
    certain_is_exact(winds.known(notebook), setup, notebook.day)
  }

  expected_landing(notebook.day, notebook.attempts, setup)
}

// The estimate as it stood when one of the day's flights was launched. It isn't saved, since the
// flights before that one settle it.
pub fn at_launch(notebook: Survey, index: Int) -> Estimate {
  require 0 <= index < notebook.attempts.size

  expected_landing(notebook.day, notebook.attempts[..index], notebook.attempts[index].flight.setup)
}

// A launch is written down with the estimate that was on show, and changes no earlier flight's.
pub proof fn stays_as_it_stood(notebook: Survey, setup: Setup, index: Int) {
  require survey.launched(notebook, setup) returns _

  spec later = survey.launched(notebook, setup)

  require 0 <= index < later.attempts.size

  claim if index < notebook.attempts.size {
    identical(at_launch(later, index), at_launch(notebook, index))
  } else {
    identical(some(at_launch(later, index)), for_next(notebook, setup))
  }
}

// Where a launch is expected to land once these flights have been made.
fn expected_landing(day: Day, attempts: [Attempt], setup: Setup) -> Estimate {
  if attempts.first_where(attempt => attempt.flight.setup == setup) is some(same) {
    return Estimate { x: same.flight.landing_x(), unread: none }
  }

  from_winds(winds.known_after(day, attempts), setup)
}

// This isn't told the day, so it has no other wind to give away.
pub fn from_winds(known: [KnownWind], setup: Setup) -> Estimate {
  claim weather.Day.wind never called

  imagined = flight.fly_in(setup, winds.idea(known))
  unread = winds.lowest_unread(known)
  is_certain = imagined.samples.all(sample => sample.height() <= F64(unread - spacing))
  Estimate { x: imagined.landing_x(), unread: if is_certain { none } else { unread } }
}

// Under the lowest unread height's line, the club's idea of the wind is the day's own.
proof fn certain_is_exact(known: [KnownWind], setup: Setup, day: Day) {
  require from_winds(known, setup) returns _
  require flight.fly(setup, day) returns _
  require 10 <= winds.lowest_unread(known) <= 80
  require every wind in known { identical(wind.speed, day.wind_at(F64(wind.height))) }
  claim if from_winds(known, setup).unread is none {
    identical(flight.fly_in(setup, winds.idea(known)), flight.fly(setup, day))
  }

  spec idea = winds.idea(known)
  spec line = winds.lowest_unread(known) - spacing
  if from_winds(known, setup).unread is none {
    prove every sample in flight.fly_in(setup, idea).samples {
      identical(idea.at(sample.height()), day.wind().at(sample.height()))
    } by {
      weather.agrees_up_to(idea, day, line, sample.height())
    }

    flight.only_feels_its_own_heights(setup, idea, day.wind())
  }
}

spec fn is_lowest_missing(notebook: Survey, named: Int) -> Bool {
  notebook.day.wants(named) and not notebook.has_earned(named) and every height in 0..named {
    if notebook.day.wants(height) { notebook.has_earned(height) }
  }
}
