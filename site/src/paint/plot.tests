// From the narrowest graph to the widest in pixels, and from no thrust to the longest flight.
type Width = Int where 160 <= it <= 800
type Millis = Int where 200 <= it <= 40_000

// This is wider than the page's own letters.
fn labels(width: F64, seconds: F64) -> List<Label> {
  frame = Plot { width, height: 100, time: Axis.covering(seconds), amount: Axis.covering(40) }
  frame.time_labels(words => 8.0 * F64(words.size))
}

expect labels(300, 0.5).map(it => it.words) == ["0", "0.1", "0.2", "0.3", "0.4", "0.5 s"]
expect labels(187, 0.5).map(it => it.words) == ["0", "0.2", "0.4 s"]

test "a graph's times are apart, each is at its own place, and the last has the unit" (
  width: Width,
  ms: Millis,
) {
  seconds = F64(ms) / 1000.0
  shown = labels(F64(width), seconds)
  expect shown.size >= 2 and shown[shown.size - 1].words.ends_with(" s")

  var taken = 0.0
  for label in shown {
    half = 4.0 * F64(label.words.size)
    expect label.x - half >= taken + 5.0
    taken = label.x + half
    said = label.words.replace(" s", "").to_float() else panic("it's a number")
    expect (
      ms_under(label.x, F64(width), Axis.covering(seconds)) - (said * 1000.0).to_int_clamped()
    ).abs() <= 1
  }
}
