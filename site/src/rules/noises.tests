import ./setup { Setup }

// Every noise in a Monday flight's show, at 60 frames a second.
fn heard(setup: Setup) -> List<Noise> {
  attempt = survey.Survey.after(:monday, [setup]).attempts[0]
  var all = List<Noise>(), last = Cue.pumping(0.0)
  for frame in 1..1200 {
    cue = playback.cue_at(attempt.flight, F64(frame) * 1000.0 / 60.0) else break
    all.append(between(attempt, last, cue))
    last = cue
  }

  all
}

test "a good flight makes each of its noises once, in order" {
  expect heard(Setup { water: 400, strokes: 12, tilt: 0, timer: 20 })
    == [:puff, :puff, :puff, :puff, :whoosh, :pop, :ping, :fanfare]
}

test "an empty bottle has no whoosh and no parachute" {
  expect heard(Setup { water: 0, strokes: 3, tilt: 0, timer: 20 }) == [:puff, :thud]
}

// It's down at 1.7 s, its timer goes off at 2.0 s, and its water runs until 2.3 s.
test "a rocket that crashes while it's thrusting thuds as it hits" {
  expect heard(Setup { water: 1400, strokes: 11, tilt: 35, timer: 20 })
    == [:puff, :puff, :puff, :puff, :whoosh, :thud, :pop]
}
