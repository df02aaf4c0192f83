import ./examples { choose, high, low, solution }
import ./motion { Surroundings }

const small = choose(400, 12, 0, 20)

// The place to the centimeter, and the height that's named.
fn told(day: Day, launches: [Setup], next: Setup) -> (Text, Int?) {
  estimate = for_next(Survey.after(day, launches), next) else panic("the day isn't complete")
  (estimate.x.to_fixed(2), estimate.unread)
}

test "Tuesday's estimates improve with its readings" {
  expect told(:tuesday, [], small) == ("7.82", some(10))
  expect told(:tuesday, [], low) == ("11.02", some(10))
  expect told(:tuesday, [low], small) == ("10.77", none)
  expect told(:tuesday, [low], high) == ("35.11", some(30))
}

test "a lost flight tells the club its own landing, and nothing of any other" {
  lost = choose(1000, 27, 0, 40)
  expect told(:wednesday, [], lost) == ("0.00", some(10))
  expect told(:wednesday, [lost], lost).0.starts_with("-51.")
  expect told(:wednesday, [lost], lost).1 is none
  expect told(:wednesday, [lost], Setup { ..lost, tilt: 1 }) == ("2.95", some(10))
  for near in [choose(1050, 27, 0, 40), choose(1000, 28, 0, 40), choose(1000, 27, 0, 41)] {
    expect told(:wednesday, [lost], near) == ("0.00", some(10))
  }
}

test "a gap under the known heights is a guess" {
  expect told(:wednesday, [high], low) == ("-4.65", some(10))
}

test "with nothing read, only a rocket that stays on the ground is certain" {
  expect told(:monday, [], choose(0, 5, 10, 20)) == ("0.00", none)
  expect told(:monday, [], choose(200, 3, 35, 10)).1 == 10
  expect told(:friday, [], choose(1100, 36, 20, 40)) == ("129.31", some(10))
}

test "a complete day has no estimate" {
  expect for_next(Survey.after(:monday, [high, low]), small) is none
}

expect [-25.01, -25.0, 25.0, 25.01].map(x => Estimate { x, unread: none }.is_over_fence())
  == [true, false, false, true]

// The club's wind at any height, straight from the notebook and with no levels.
fn plain_wind(points: [(F64, F64)], height: F64) -> F64 {
  for i in 1..points.size {
    ((bottom, below), (top, above)) = (points[i - 1], points[i])
    if height < top {
      return below + (above - below) * (height - bottom) / (top - bottom)
    }
  }

  points[points.size - 1].1
}

// A plain model of the estimate, which steps through a flight of its own.
fn plain_estimate(notebook: Survey, next: Setup) -> Estimate {
  day = notebook.day
  if notebook.attempts.any(it => it.flight.setup == next) {
    return Estimate { x: flight.fly(next, day).end().body.position.x, unread: none }
  }

  heights = List.filled_by(9, i => i * 10).filter(it => it == 0 or notebook.has_reading(it))
  points = heights.map(it => (F64(it), day.wind_at(F64(it))))
  start = flight.on_stand(next)
  var body = start.body, bottle = start.bottle, ms = 0, peak = 0.0
  while body.position.y > 0.0 or (peak == 0.0 and not bottle.is_spent()) {
    step = if bottle.is_spent() { 20 - ms % 20 } else { 2 }
    wind = plain_wind(points, body.position.y)
    around = Surroundings { kilograms: bottle.kilograms(), wind, canopy: flight.canopy(next, ms) }
    body = motion.moved(body, bottle.mean_thrust(u8(step)), around, F64(step) / 1000.0)
    bottle = bottle.drained(u8(step))
    ms += step
    peak = max(peak, body.position.y)
  }

  unread = notebook.missing_heights()[0]
  Estimate { x: body.position.x, unread: if peak > F64(unread - 10) { unread } else { none } }
}

// Returns whether the estimate was certain.
fn check(notebook: Survey, next: Setup) -> Bool {
  estimate = for_next(notebook, next) else return false
  plain = plain_estimate(notebook, next)
  expect estimate.x.is_near(plain.x, 1e-6) and estimate.unread == plain.unread
  if estimate.unread is not none { return false }
  expect estimate.x == flight.fly(next, notebook.day).landing().body.position.x
  true
}

type Launches = List<Setup> where it.size <= 6

test "the estimate matches a plain model, and a certain one is the very landing" (
  day: Day,
  launches: Launches,
  next: Setup,
) {
  _ = check(Survey.after(day, launches), next)
}

// Generated launches seldom bring back the lowest heights, or peak just beside a line.
test "the estimate matches a plain model on a partly read day, for peaks on both sides of each line" {
  set_time_limit(2m)
  day = each(Day.all)
  all = solution(day)
  var certain_aloft = 0
  for one in all {
    for launches in [all.filter(it => it == one), all.filter(it => it != one)] {
      notebook = Survey.after(day, launches)
      for strokes in 1..=setup.max_strokes {
        for (water, tilt, timer) in [(300, -20, 15), (700, 0, 30), (1000, 12, 45)] {
          is_certain = check(notebook, Setup { water, strokes, tilt, timer })
          if is_certain and strokes > 8 { certain_aloft += 1 }
        }
      }
    }
  }

  expect certain_aloft > 5
}

test "each flight's estimate stays as it was just before its launch" (day: Day, others: Launches) {
  var notebook = Survey(day)
  var shown = List<Estimate?>()
  twice: List<Setup> = [small, small]
  for next in twice + solution(day)[1..] + others {
    estimate = for_next(notebook, next)
    if notebook.launch(next) { shown.push(estimate) }
    expect List.filled_by(shown.size, i => some(at_launch(notebook, i))) == shown
  }
}
