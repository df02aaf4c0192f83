// Saved text that a browser may already have. It's spelled out here, and not by the diary's own
// encoder, so that a change to the diary can't change it too.
import ./examples { high }
import ./setup { Setup }
import ./weather { Day }

// The first two are as earlier versions wrote them. The rest leave out fields that have defaults.
pub type Form = before_fetching | with_fetching | no_best | no_latest_day | only_launches

// A week that has just one day's launches.
pub fn old_text(
  day: Day,
  launches: [Setup],
  best: Int? = none,
  form: Form = :before_fetching,
) -> Text {
  flown = "\"launches\":[{launches.map(launch_text).join(",")}]"
  score = "\"best\":{best.map(strokes => "{strokes}") else "null"}"
  entry = match form {
    :before_fetching => "{flown},{score}"
    :with_fetching => "{flown},{score},\"liable\":{launches.size}"
    :no_latest_day => "{score},{flown}"
    :no_best | :only_launches => flown
  }

  entries = "\"entries\":\{\"{day.name}\":\{{entry}}}"
  if form is :no_latest_day | :only_launches { return "\{{entries}}" }
  "\{{entries},\"latest_day\":\"{day.name}\"}"
}

fn launch_text(it: Setup) -> Text {
  "\{\"water\":{it.water},\"strokes\":{it.strokes},\"tilt\":{it.tilt},\"timer\":{it.timer}}"
}

expect launch_text(high) == `{"water":800,"strokes":20,"tilt":0,"timer":32}`

expect Form.all.map(form => old_text(:friday, [], form: form)) == [
  `{"entries":{"friday":{"launches":[],"best":null}},"latest_day":"friday"}`,
  `{"entries":{"friday":{"launches":[],"best":null,"liable":0}},"latest_day":"friday"}`,
  `{"entries":{"friday":{"launches":[]}},"latest_day":"friday"}`,
  `{"entries":{"friday":{"best":null,"launches":[]}}}`,
  `{"entries":{"friday":{"launches":[]}}}`,
]
