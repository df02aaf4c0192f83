// What the rocket is doing in a picture.
import math { pi, tau }
import ../rules/bottle { Bottle }
import ../rules/flight { Flight, Sample }
import ../rules/playback { Cue }
import ../rules/setup { Setup }

// The handle goes from 0 when it's down to 1 when it's up.
pub data Pose { setup: Setup, sample: Sample, is_launched: Bool = false, handle: F64 = 1.0 }

pub fn Pose.waiting(setup: Setup) -> Pose { Pose { setup, sample: flight.on_stand(setup) } }

pub fn Pose.at(flown: Flight, cue: Cue) -> Pose {
  match cue {
    :flying(ms) => Pose { setup: flown.setup, sample: flown.at(ms), is_launched: true }
    :pumping(strokes) => {
      var pose = Pose.waiting(flown.setup)
      so_far = strokes.ceil().to_int_clamped(1, flown.setup.strokes)
      pose.sample.bottle = Bottle.pumped(flown.setup.water, so_far)
      pose.handle = (1.0 + (strokes * tau / playback.strokes_per_push).cos()) / 2.0
      pose
    }
  }
}

pub fn Pose.canopy(self) -> F64 { flight.canopy(@setup, @sample.ms) }

pub fn Pose.is_thrusting(self) -> Bool { @is_launched and @sample.bottle.thrust() > 0 }

// A rocket that never left the rail is still on its stand.
pub fn Pose.is_lying_down(self) -> Bool {
  @sample.body.is_on_ground() and @sample.body.lean.abs() > pi / 4.0
}

// As the parachute opens, it swings the rocket round to hang below it.
pub fn Pose.lean(self) -> F64 {
  lean = @sample.body.lean
  if @is_lying_down() { return (pi / 2.0).copysign(lean) }
  swing = 0.16 * (@sample.seconds() * 3.2).sin()
  lean + (swing - lean) * @canopy()
}
