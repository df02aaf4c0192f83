// Questions about flights that weren't made, which the page turns into advice.
import ./flight
import ./setup { Setup, Water, max_strokes, max_timer, max_water, water_step }
import ./survey { Survey }
import ./weather { Day }

// Advice on the water is only worth giving if it would add this much to the height.
const worthwhile_gain = 1.15

// A tilt in a wind can add a little to the height of an upright flight, but never this many meters.
const tilt_allowance = 1.0

pub type Balance = too_little_water | about_right | too_much_water

fn peak(setup: Setup, day: Day) -> F64 { flight.fly(setup, day).peak().height() }

// How high a launch goes if its parachute doesn't get in the way.
fn free_peak(setup: Setup, day: Day) -> F64 { peak(Setup { ..setup, timer: max_timer }, day) }

// The water that flies highest with the rest of this setup, and the height that it reaches.
fn best_water(setup: Setup, day: Day) -> (Water, F64) {
  var best: (Water, F64) = (0, 0.0)
  for water in 0..=max_water by water_step {
    height = free_peak(Setup { ..setup, water }, day)
    if height > best.1 { best = (water, height) }
  }

  best
}

pub fn balance(setup: Setup, day: Day) -> Balance {
  // The next notch in the direction that's advised does fly higher, with nothing else changed.
  claim if result == :too_little_water {
    peak(Setup { ..setup, water: min(setup.water + 50, 1600) }, day) > peak(setup, day)
  }

  claim if result == :too_much_water {
    peak(Setup { ..setup, water: max(setup.water - 50, 0) }, day) > peak(setup, day)
  }

  (water, height) = best_water(setup, day)
  if height < 1.0 or height < free_peak(setup, day) * worthwhile_gain { return :about_right }

  // An early parachute can waste what a change would gain, so it's tried with the player's timer.
  notch = if setup.water < water { water_step } else { -water_step }
  changed = Setup { ..setup, water: (setup.water + notch).clamp(0, max_water) }
  is_higher = peak(changed, day) > peak(setup, day)
  if not is_higher { :about_right } else if notch > 0 { :too_little_water } else { :too_much_water }
}

// No launch with this many strokes goes higher.
fn ceiling(strokes: Int, day: Day) -> F64 {
  if strokes < 1 { return 0.0 }
  upright = Setup { water: 0, strokes: min(strokes, max_strokes), tilt: 0, timer: max_timer }
  best_water(upright, day).1 + tilt_allowance
}

// The highest missing height, if all of the strokes that are left couldn't lift the rocket to it.
pub fn out_of_reach(survey: Survey) -> Int? {
  height = try survey.missing_heights().last()
  if ceiling(survey.strokes_left, survey.day) < F64(height) { height } else { none }
}
