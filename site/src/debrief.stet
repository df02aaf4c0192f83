// What the club makes of a flight, in words.
import ./rules/bottle
import ./rules/coach
import ./rules/estimate
import ./rules/flight { Flight }
import ./rules/logger { Reading }
import ./rules/setup
import ./rules/survey { Attempt, Survey }
import ./rules/weather { Day }
import ./words

// A parachute that opens on a faster climb than this, in meters a second, costs a lot of height.
const fast_climb = 8.0

// A landing that's more than this many meters from its estimate is worth a remark.
const wide_miss = 5.0

const most_on_flight = 3

pub data Remark { key text: Text, is_warning: Bool = false }

pub fn headline(attempt: Attempt) -> Text {
  flown = attempt.flight
  if not attempt.kept.is_empty() { return "Brought back {heights(attempt.kept)}" }
  if not survey.lands_inside(flown) {
    if attempt.taken.is_empty() { return "Over the fence" }
    return "Lost {heights(attempt.taken)} over the fence"
  }

  if not attempt.taken.is_empty() { return "Already had {heights(attempt.taken)}" }
  if not has_lifted(flown) { return "No lift-off" }
  if is_dud(flown) { return "Only a hop" }
  if logger.span(flown) is none {
    "Down before the parachute opened"
  } else {
    "No wanted height logged"
  }
}

// All that a player reads under the headline of one of the day's flights, in order. That's five
// remarks at most: a warning about the day, three on the flight, and one on its estimate.
pub fn remarks(notebook: Survey, index: Int) -> List<Remark> {
  attempt = notebook.attempts[index]
  var said = List<Remark>()
  if on_reach(notebook) is some(text) { said.push(Remark { text, is_warning: true }) }

  all = on_flight(attempt, notebook.day)
  for text in all[..min(all.size, most_on_flight)] { said.push(Remark { text }) }

  expected = estimate.at_launch(notebook, index).x
  landed = attempt.flight.landing_x()
  if on_estimate(expected, landed) is some(text) { said.push(Remark { text }) }
  said
}

fn on_reach(notebook: Survey) -> Text? {
  height = try coach.out_of_reach(notebook)
  "{words.strokes(notebook.strokes_left)} can't reach {height} m. Start over to finish the day."
}

// Everything that could be said of the flight itself, with the most useful first.
fn on_flight(attempt: Attempt, day: Day) -> List<Text> {
  flown = attempt.flight
  all = [
    on_fence(attempt),
    on_logger(flown),
    on_water(flown, day),
    on_climb(flown),
    on_valve(flown),
  ]
  all.filter_map(remark => remark)
}

fn on_estimate(expected: F64, landed: F64) -> Text? {
  if (landed - expected).abs() <= wide_miss { return none }
  "It was expected to land {words.landing(expected)}, but some of the wind was a guess."
}

fn heights(readings: [Reading]) -> Text { words.heights(readings.map(it => it.height)) }

fn has_lifted(flown: Flight) -> Bool { flown.peak().height() > 0.0 }

fn is_dud(flown: Flight) -> Bool { flown.peak().height() < 1.0 }

fn is_valve_open(flown: Flight) -> Bool { flown.at(0).bottle.pressure == bottle.valve_pressure }

fn on_fence(attempt: Attempt) -> Text? {
  flown = attempt.flight
  if survey.lands_inside(flown) { return none }
  x = flown.landing_x()
  beyond = (x.abs() - survey.fence).ceil().to_fixed(0)
  cost = if attempt.fetching == 0 {
    ""
  } else {
    ", and fetching it cost {words.strokes(attempt.fetching)}"
  }

  "It landed {beyond} m past the {words.side(x)} fence{cost}. Tilt more to the {words.side(-x)}."
}

fn on_logger(flown: Flight) -> Text? {
  if is_dud(flown) { return none }
  if logger.span(flown) is some((low, high)) {
    // Both ends are rounded inward, so that a height that was just missed is outside them.
    lowest = ((low * 10.0).ceil() / 10.0).to_fixed(1)
    return "The logger ran between {words.meters(high)} and {lowest} m."
  }

  peak_ms = flown.peak().ms
  peaked = "It peaked at {words.seconds(peak_ms)}"

  // The time is shown to the nearest tenth of a second, as the timer is.
  if peak_ms + 50 <= setup.min_timer * 100 {
    return "{peaked}, before the earliest timer, and needs to fly higher."
  }

  "{peaked}, so try a timer near that."
}

fn on_water(flown: Flight, day: Day) -> Text? {
  left = flown.burnout().bottle
  if flown.setup.water == 0 { return "The air had no water to push against. Pour some in." }
  if left.water > 0 {
    aboard = left.milliliters().ceil().to_fixed(0)
    cure = if is_valve_open(flown) { "Pour less" } else { "Pour less, or pump more" }
    return "The pressure ran out with {aboard} mL still aboard. {cure}."
  }

  match coach.balance(flown.setup, day) {
    :too_little_water => "With more water, the same strokes would fly higher."
    :too_much_water => "With less water, the same strokes would fly higher."
    :about_right if not has_lifted(flown) => "The thrust couldn't lift its weight. Pump more."
    :about_right if is_dud(flown) => "The thrust barely lifted it. Pump more."
    :about_right => none
  }
}

fn on_climb(flown: Flight) -> Text? {
  climb = flown.at(flown.setup.timer_ms()).body.velocity.y
  if climb <= fast_climb { return none }
  "The parachute cut short a climb of {climb.to_fixed(0)} m/s. A later timer would fly higher."
}

fn on_valve(flown: Flight) -> Text? {
  if not is_valve_open(flown) { return none }
  "The safety valve opened at {words.bar(flown.at(0).bottle)}, and let the extra air out."
}
