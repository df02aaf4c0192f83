// The frame of a graph against time: its axes, and where a value falls between them.
import ./colors { label_gray }
import ./pen { Pen }

const left = 38.0
const right = 20.0
const top = 12.0
const bottom = 24.0
const label_gap = 6.0

const rule_gray = "#e3e7ed"

// An axis runs from 0 to a whole number of round steps.
pub data Axis { step: F64, steps: Int }

pub fn Axis.covering(most: F64) -> Axis {
  round_steps = [0.05, 0.1, 0.2, 0.5, 1.0, 2.0, 5.0, 10.0, 20.0]
  step = round_steps.first_where(size => most <= size * 5.0) else 50.0
  Axis { step, steps: (most / step).ceil().to_int_clamped(1, 5) }
}

pub fn Axis.end(self) -> F64 { @step * F64(@steps) }

pub data Plot { width: F64, height: F64, time: Axis, amount: Axis }

pub fn Plot.x(self, seconds: F64) -> F64 { left + (@width - left - right) * seconds / @time.end() }

pub fn Plot.y(self, value: F64) -> F64 {
  @height - bottom - (@height - top - bottom) * value / @amount.end()
}

// The time that's under a pixel, on a graph of this width.
pub fn ms_under(x: F64, width: F64, time: Axis) -> Int {
  ((x - left) / (width - left - right) * time.end() * 1000.0).to_int_clamped(0, 100_000)
}

pub fn Plot.draw_axes(self, pen: Pen) {
  for i in 0..=@amount.steps {
    value = @amount.step * F64(i)
    pen.line([(left, @y(value)), (@width - right, @y(value))], rule_gray, 1)
    pen.text(short(value), left - 6.0, @y(value), label_gray, align: :right)
  }

  for label in @time_labels(words => pen.text_width(words)) {
    pen.text(label.words, label.x, @height - 12.0, label_gray)
  }
}

// Its words are centered on x.
data Label { words: Text, x: F64, width: F64 }

// Every step has a label if that leaves gaps between them, or else every second step, and so on.
fn Plot.time_labels(self, width_of: fn(Str) -> F64) -> List<Label> {
  var stride = 1
  loop {
    last = @time.steps / stride
    labels = List.filled_by(last + 1, i => {
      seconds = @time.step * F64(i * stride)
      words = short(seconds) + if i == last { " s" } else { "" }
      Label { x: @x(seconds), width: width_of(words), words }
    })

    if are_apart(labels) { return labels }
    stride += 1
  }
}

fn are_apart(labels: [Label]) -> Bool {
  for i in 1..labels.size {
    (a, b) = (labels[i - 1], labels[i])
    if b.x - a.x < (a.width + b.width) / 2.0 + label_gap { return false }
  }

  true
}

fn short(value: F64) -> Text { value.round_to(2).without_exponent() }

expect Axis.covering(43.0) == Axis { step: 10.0, steps: 5 }
expect Axis.covering(102.4) == Axis { step: 50.0, steps: 3 }
expect Axis.covering(0.0).end() > 0.0
expect [0.1 * 3.0, 20.0].map(value => short(value)) == ["0.3", "20"]
