// The launches that several files' tests share.
import ./flight { Flight }
import ./setup { Setup, Strokes, Tilt, Timer, Water }
import ./weather { Day }

pub fn choose(water: Water, strokes: Strokes, tilt: Tilt, timer: Timer) -> Setup {
  Setup { water, strokes, tilt, timer }
}

// On Monday, `high` reads 30 and 40 m, and `low` reads 10 and 20 m.
pub const high = choose(800, 20, 0, 32)
pub const low = choose(600, 13, 0, 25)

// A flight on Monday. Unless it's given a timer, its parachute waits as long as it can.
pub fn upright(water: Water, strokes: Strokes, timer: Timer = 70) -> Flight {
  flight.fly(choose(water, strokes, 0, timer), :monday)
}

// Launches that complete each day.
pub fn solution(day: Day) -> List<Setup> {
  match day {
    :monday => [high, low]
    :tuesday => [choose(600, 13, 0, 20), choose(1100, 24, -9, 47)]
    :wednesday => [choose(600, 18, -6, 37), choose(1100, 28, 6, 50)]
    :thursday => [choose(600, 9, -18, 20), choose(1000, 20, 6, 44), choose(1100, 30, 0, 48)]
    :friday => [choose(600, 13, -3, 22), choose(1000, 26, -15, 46), choose(1100, 36, -8, 48)]
  }
}
