// The graphs of a flight's thrust and of its height.
import ../rules/flight { Flight, Sample }
import ../rules/logger
import ../rules/motion { gravity }
import ../rules/playback
import ../rules/survey { Attempt }
import ./colors { club_red, ink, label_gray, logging_amber, reading_cream, water_blue }
import ./pen { Pen }
import ./plot { Axis, Plot }

// The line is drawn up to one time, and a dot may mark another.
pub data Graph { attempt: Frozen<Attempt>?, until_ms: Int, marked_ms: Int? }

pub fn thrust_time(flown: Flight) -> Axis { Axis.covering(max(flown.burnout().seconds(), 0.2)) }

pub fn height_time(flown: Flight) -> Axis { Axis.covering(max(flown.end().seconds(), 2.0)) }

fn weight(sample: Sample) -> F64 { sample.bottle.kilograms() * gravity }

pub fn paint_thrust(pen: Pen, graph: Graph) {
  attempt = graph.attempt else return paint_empty(pen, Axis.covering(0.5), Axis.covering(40))
  flown = attempt.flight
  first = flown.at(0)
  amount = Axis.covering(max(first.bottle.newtons(), weight(first)))
  frame = Plot { width: pen.width, height: pen.height, time: thrust_time(flown), amount }
  frame.draw_axes(pen)

  until_ms = min(graph.until_ms, flown.burnout().ms)
  burn = flown.samples.filter(sample => sample.ms <= until_ms)
  latest = burn.last() else return
  thrusts = burn.map(sample => (frame.x(sample.seconds()), frame.y(sample.bottle.newtons())))
  floor = [(frame.x(latest.seconds()), frame.y(0)), (frame.x(0), frame.y(0))]
  pen.shape(thrusts + floor, water_blue + "33")
  pen.line(thrusts, water_blue, 2.5)

  // The rocket only gains speed while its thrust is above this line.
  weights = burn.map(sample => (frame.x(sample.seconds()), frame.y(weight(sample))))
  pen.line(weights, label_gray, 1.5, dashes: [4.0, 4.0])
  pen.text("weight", frame.x(0) + 4.0, max(frame.y(weight(first)) - 9.0, 7.0), label_gray, :left)

  if graph.marked_ms is some(ms) and ms <= until_ms {
    draw_mark(pen, frame, flown.at(ms).seconds(), flown.at(ms).bottle.newtons())
  }
}

pub fn paint_height(pen: Pen, graph: Graph) {
  attempt = graph.attempt else return paint_empty(pen, Axis.covering(8), Axis.covering(40))
  flown = attempt.flight
  amount = Axis.covering(max(flown.peak().height(), 10.0))
  frame = Plot { width: pen.width, height: pen.height, time: height_time(flown), amount }
  draw_logging_band(pen, frame, flown)
  frame.draw_axes(pen)

  for stretch in playback.stretches(
    flown,
    graph.until_ms,
    sample => (frame.x(sample.seconds()), frame.y(sample.height())),
  ) {
    match stretch.phase {
      :thrust => pen.line(stretch.points, water_blue, 3)
      :logging => pen.line(stretch.points, logging_amber, 4)
      :coast | :drift => pen.line(stretch.points, label_gray, 2)
    }
  }

  for reading in attempt.taken {
    if reading.ms > graph.until_ms { continue }
    (x, y) = (frame.x(F64(reading.ms) / 1000.0), frame.y(F64(reading.height)))
    pen.disc(x, y, 5, ink)
    pen.disc(x, y, 3.2, reading_cream)
  }

  if graph.marked_ms is some(ms) {
    draw_mark(pen, frame, flown.at(ms).seconds(), flown.at(ms).height())
  }
}

fn draw_logging_band(pen: Pen, frame: Plot, flown: Flight) {
  opens = F64(flown.setup.timer_ms()) / 1000.0
  closes = min(opens + F64(logger.logging_ms) / 1000.0, frame.time.end())
  if opens >= closes { return }
  (x, y) = (frame.x(opens), frame.y(frame.amount.end()))
  pen.box(x, y, frame.x(closes) - x, frame.y(0) - y, logging_amber + "22")
  pen.text(
    "logging",
    min((x + frame.x(closes)) / 2.0, pen.width - 30.0),
    frame.y(0) - 10.0,
    "#8a5f00",
  )
}

fn draw_mark(pen: Pen, frame: Plot, seconds: F64, value: F64) {
  x = frame.x(seconds)
  pen.line([(x, frame.y(0)), (x, frame.y(frame.amount.end()))], club_red + "66", 1)
  pen.disc(x, frame.y(value), 4, club_red)
}

fn paint_empty(pen: Pen, time: Axis, amount: Axis) {
  Plot { width: pen.width, height: pen.height, time, amount }.draw_axes(pen)
}
