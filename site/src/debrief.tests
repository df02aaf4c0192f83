import ./rules/setup { Setup, Strokes, Tilt, Timer, Water }

// The headline and then all that could be said of Monday's first flight.
fn told(water: Water, strokes: Strokes, tilt: Tilt, timer: Timer) -> List<Text> {
  attempt = survey.Survey.after(:monday, [Setup { water, strokes, tilt, timer }]).attempts[0]
  [headline(attempt)] + on_flight(attempt, :monday)
}

test "a good flight says what it brought back" {
  expect told(800, 20, 0, 32)
    == ["Brought back 30 and 40 m", "The logger ran between 43.9 m and 26.8 m."]
}

test "a flight over the fence says which way to tilt, and that 20 m was just missed" {
  expect told(800, 20, 20, 31) == [
    "Lost 30 m over the fence",
    "It landed 23 m past the right fence, and fetching it cost 10 strokes. Tilt more to the left.",
    "The logger ran between 37.7 m and 20.5 m.",
  ]
  expect told(800, 20, -30, 70)[..2] == [
    "Over the fence",
    "It landed 44 m past the left fence, and fetching it cost 10 strokes. Tilt more to the right.",
  ]
}

test "a timer that's too late or too early is pointed out" {
  expect told(800, 20, 0, 70)
    == ["Down before the parachute opened", "It peaked at 3.2 s, so try a timer near that."]
  expect told(300, 20, 0, 12)[2..] == [
    "With more water, the same strokes would fly higher.",
    "The parachute cut short a climb of 11 m/s. A later timer would fly higher.",
  ]
}

test "each kind of dud has its own reason" {
  expect told(0, 20, 0, 32)
    == ["No lift-off", "The air had no water to push against. Pour some in."]
  expect told(1200, 6, 0, 32)[1]
    == "The pressure ran out with 465 mL still aboard. Pour less, or pump more."
  expect told(100, 1, 0, 32)[1] == "The thrust couldn't lift its weight. Pump more."
}

test "a flight that logs above Monday's heights, with the valve open" {
  expect told(1300, 40, 0, 40) == [
    "No wanted height logged",
    "The logger ran between 69.7 m and 52.5 m.",
    "With less water, the same strokes would fly higher.",
    "The safety valve opened at 8.0 bar, and let the extra air out.",
  ]
}

fn peak(launch: Setup, day: Day) -> F64 { flight.fly(launch, day).peak().height() }

fn water_left(launch: Setup, day: Day) -> Int { flight.fly(launch, day).burnout().bottle.water }

// The launch with some sliders moved by these many notches, or none if one doesn't go that far.
fn moved(launch: Setup, water: Int = 0, strokes: Int = 0, tilt: Int = 0, timer: Int = 0) -> Setup? {
  Setup {
    water: try Water.of(launch.water + water * setup.water_step),
    strokes: try Strokes.of(launch.strokes + strokes),
    tilt: try Tilt.of(launch.tilt + tilt),
    timer: try Timer.of(launch.timer + timer),
  }
}

fn flies_higher(changed: Setup?, launch: Setup, day: Day) -> Bool {
  changed is some(next) and peak(next, day) > peak(launch, day)
}

fn leaves_less_water(changed: Setup?, launch: Setup, day: Day) -> Bool {
  changed is some(next) and water_left(next, day) < water_left(launch, day)
}

// One degree isn't always nearer, since a steep tilt is past the angle that carries farthest.
fn can_tilt_inside(launch: Setup, day: Day, direction: Int) -> Bool {
  next = moved(launch, tilt: direction) else return false
  survey.lands_inside(flight.fly(next, day)) or can_tilt_inside(next, day, direction)
}

fn logs_at_named_timer(remark: Str, launch: Setup, day: Day) -> Bool {
  seconds = remark.words().list().filter_map(word => word.to_float())[0]
  timer = Timer.of((seconds * 10.0).round().to_int_clamped()) else return false
  logger.span(flight.fly(Setup { ..launch, timer }, day)) is not none
}

type Advice =
  | tilt_left
  | tilt_right
  | set_timer
  | pour_some
  | pour_less
  | or_pump_more
  | more_water
  | less_water
  | pump_more
  | later_timer

table wording(advice: Advice) -> Str {
  :tilt_left    => "Tilt more to the left"
  :tilt_right   => "Tilt more to the right"
  :set_timer    => "try a timer near that"
  :pour_some    => "Pour some in"
  :pour_less    => "Pour less"
  :or_pump_more => "or pump more"
  :more_water   => "With more water"
  :less_water   => "With less water"
  :pump_more    => "Pump more"
  :later_timer  => "A later timer"
}

const plain_facts: List<Text> = ["The logger ran", "The safety valve", "before the earliest timer"]

// Does what the remark says to do, with the other sliders left alone.
fn works(advice: Advice, remark: Str, launch: Setup, day: Day) -> Bool {
  match advice {
    :tilt_left => can_tilt_inside(launch, day, -1)
    :tilt_right => can_tilt_inside(launch, day, 1)
    :set_timer => logs_at_named_timer(remark, launch, day)
    :pour_some => moved(launch, water: 1) is some(next) and flight.fly(next, day).burnout().ms > 0
    :pour_less => leaves_less_water(moved(launch, water: -1), launch, day)
    :or_pump_more => leaves_less_water(moved(launch, strokes: 1), launch, day)
    :more_water => flies_higher(moved(launch, water: 1), launch, day)
    :less_water => flies_higher(moved(launch, water: -1), launch, day)
    :pump_more => can_pump_aloft(launch, day)
    :later_timer => flies_higher(moved(launch, timer: 1), launch, day)
  }
}

fn can_pump_aloft(launch: Setup, day: Day) -> Bool {
  next = moved(launch, strokes: 1) else return false
  peak(next, day) >= 1.0 or can_pump_aloft(next, day)
}

// Each thing that the report can say happened, and whether the flight's samples bear it out.
fn statements(flown: Flight) -> [(Str, Bool); 9] {
  has_lifted = flown.samples.any(sample => sample.height() > 0.0)
  is_up_at_timer = flown.at(flown.setup.timer_ms()).height() > 0.0
  is_outside = flown.end().body.position.x.abs() > 25.0
  [
    ("No lift-off", not has_lifted),
    ("couldn't lift", not has_lifted),
    ("Only a hop", has_lifted and flown.peak().height() < 1.0),
    ("barely lifted", has_lifted and flown.peak().height() < 1.0),
    ("Down before the parachute opened", has_lifted and not is_up_at_timer),
    ("The logger ran", is_up_at_timer),
    ("fence", is_outside),
    ("Brought back", not is_outside),
    ("The pressure ran out", flown.end().bottle.water > 0),
  ]
}

// Checks what the report says of a launch, follows each piece of its advice, and returns those.
fn follow(launch: Setup, day: Day) -> List<Advice> {
  attempt = survey.Survey.after(day, [launch]).attempts[0]
  said = on_flight(attempt, day)
  report = ([headline(attempt)] + said).join(" ")
  untrue =
    statements(attempt.flight).filter(((phrase, holds)) => report.contains(phrase) and not holds)
  expect untrue.map(((phrase, _)) => (phrase, launch)) == []

  var followed = List<Advice>()
  for remark in said {
    given = Advice.all.filter(advice => remark.contains(wording(advice)))

    // A new or reworded piece of advice has to be added to the table.
    expect not given.is_empty() or plain_facts.any(fact => remark.contains(fact))
    broken = given.filter(advice => not works(advice, remark, launch, day))
    expect broken.map(advice => (advice, launch)) == []
    followed.append(given)
  }

  followed
}

test "every kind of advice is given, and following it does what it promises" {
  set_time_limit(2m)
  day = each(Day.all)
  var given = Set<Advice>()
  for water in [0, 50, 150, 400, 700, 1000, 1300, 1450, 1600] {
    for strokes in [2, 6, 11, 19, 28, 40] {
      for tilt in [-35, -10, 0, 20] {
        for timer in [10, 30, 70] {
          for advice in follow(Setup { water, strokes, tilt, timer }, day) { given.add(advice) }
        }
      }
    }
  }

  expect Advice.all.all(advice => given.has(advice))
}

test "the advice works wherever the sliders are" (launch: Setup, day: Day) {
  _ = follow(Setup { ..launch, water: launch.water - launch.water % setup.water_step }, day)
}

test "more pumping isn't advised once the valve is open" {
  expect told(1600, 20, 0, 30).has("The pressure ran out with 101 mL still aboard. Pour less.")
}

test "a timer isn't advised if the slider doesn't go that low" {
  expect told(50, 16, 0, 55)[1]
    == "It peaked at 0.6 s, before the earliest timer, and needs to fly higher."
}

// With a late timer it would reach 54 m, and the best fill 58 m.
test "a fill that's near the best gets no advice, even when the parachute opens early" {
  launch = Setup { water: 850, strokes: 28, tilt: -21, timer: 10 }
  expect peak(Setup { ..launch, water: 900 }, :monday) < peak(launch, :monday)
  expect follow(launch, :monday) == [:later_timer]
}

// It's down at 1.7 s, and its water goes on running until 2.3 s.
test "a rocket that crashes before its timer is told so, even if it's still thrusting" {
  expect told(1400, 11, 35, 20)[..2]
    == ["Down before the parachute opened", "It peaked at 1.0 s, so try a timer near that."]
}

test "a rocket that hops isn't told that it never lifted off" {
  expect 0.8 < peak(Setup { water: 200, strokes: 3, tilt: 35, timer: 10 }, :monday) < 1.0
  expect told(200, 3, 35, 10) == ["Only a hop", "The thrust barely lifted it. Pump more."]
}

test "a rocket that's down just as its timer goes off logged nothing" {
  launch = Setup { water: 150, strokes: 19, tilt: -10, timer: 30 }
  expect flight.fly(launch, :monday).landing().ms == 3000
  expect told(150, 19, -10, 30)[0] == "Down before the parachute opened"
}

test "an estimate is remarked on if it was out by more than 5 m, before rounding" {
  expect [(7.5, 12.5), (7.5, 2.5), (2.25, -2.25)].all(it => on_estimate(it.0, it.1) is none)
  for landed in [12.51, 2.49, -7.5] {
    expect on_estimate(7.5, landed)
      == "It was expected to land 8 m right, but some of the wind was a guess."
  }
}
