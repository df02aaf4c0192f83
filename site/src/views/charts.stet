// The picture of the air, and the two graphs of a flight. Pointing at either of those, or stepping
// along it with the arrow keys, shows that moment of the flight everywhere.
import ../club
import ../paint/air
import ../paint/graphs { Graph }
import ../paint/plot { Axis }
import ../rules/flight { Flight }
import ../rules/playback
import ../rules/winds
import ../words
import ./picture { Picture }

live graph = Graph {
  attempt: club.shown,
  until_ms: club.shown.map(it => playback.seen_ms(it.flight, club.played)) else 0,
  marked_ms: if club.cue is some(:flying(ms)) { ms } else { none },
}

pub view AirChart() {
  live readings = club.notebook.readings()
  live listed = @readings.map(it => "{words.celsius(it.celsius)} at {it.height} m").join(", ")

  <figure class="chart air panel">
    <figcaption>
      <h2>"Picture of the air"</h2>
      <span>"{@readings.size} of {club.day.wanted_heights().size} read"</span>
    </figcaption>
    <Picture
      label={if @readings.is_empty() { "No readings yet" } else { @listed }}
      subject={club.notebook}
      on.paint={air.paint(value, club.notebook.value)}
    />
    <ul class="sr-only" aria-label="Winds">
      for wind in winds.known(club.notebook.value) {
        <li>"Wind at {words.level(wind.height)}: {words.wind(wind.speed)}"</li>
      }
    </ul>
  </figure>
}

pub view ThrustChart() {
  <figure class="chart thrust panel">
    <figcaption><h2>"Thrust, N"</h2><span>{caption(thrust_caption)}</span></figcaption>
    <Picture
      label="Thrust against time"
      subject={@graph}
      on.paint={graphs.paint_thrust(value, @graph)}
      on.pointermove={if club.shown is some(it) { inspect(event, graphs.thrust_time(it.flight)) }}
      on.pointerleave={club.inspect(none)}
    />
    if club.shown is some(it) {
      <Stepper
        label="Moment of the thrust"
        said={caption(thrust_caption)}
        step_ms={10}
        end_ms={it.flight.burnout().ms}
      />
    }
  </figure>
}

pub view HeightChart() {
  <figure class="chart height panel">
    <figcaption><h2>"Height, m"</h2><span>{caption(height_caption)}</span></figcaption>
    <Picture
      label="Height against time"
      subject={@graph}
      on.paint={graphs.paint_height(value, @graph)}
      on.pointermove={if club.shown is some(it) { inspect(event, graphs.height_time(it.flight)) }}
      on.pointerleave={club.inspect(none)}
    />
    if club.shown is some(it) {
      <Stepper
        label="Moment of the flight"
        said={caption(height_caption)}
        step_ms={100}
        end_ms={it.flight.end().ms}
      />
    }
  </figure>
}

// A slider that's only for the keyboard. The graph's own mark shows where it has got to.
view Stepper(label: Str, said: Str, step_ms: Int, end_ms: Int) {
  last_step = end_ms.ceil_div(step_ms)

  <input
    type="range"
    class="sr-only"
    aria-label={label}
    aria-valuetext={said}
    min="0"
    max={last_step}
    value={min((@graph.marked_ms else 0) / step_ms, last_step)}
    on.focus={club.inspect(0)}
    on.input={club.inspect(value * step_ms)}
    on.blur={club.inspect(none)}
  />
}

fn inspect(event: PointerEvent, time: Axis) {
  club.inspect(plot.ms_under(event.x, event.width, time))
}

fn caption(describe: fn(Flight, Int?) -> Text) -> Text {
  attempt = @graph.attempt else return "no flight yet"
  if club.cue is some(:pumping(_)) {
    "pumping…"
  } else {
    describe(attempt.flight, @graph.marked_ms)
  }
}

fn thrust_caption(flown: Flight, marked_ms: Int?) -> Text {
  burnout = flown.burnout()
  if marked_ms is some(ms) and ms < burnout.ms {
    now = flown.at(ms)
    return "{now.bottle.newtons().to_fixed(0)} N at {now.seconds().to_fixed(2)} s"
  }

  if burnout.ms == 0 { return "no water, so no thrust" }
  gone = if burnout.bottle.water == 0 { "water" } else { "pressure" }
  "{gone} gone at {burnout.seconds().to_fixed(2)} s"
}

fn height_caption(flown: Flight, marked_ms: Int?) -> Text {
  if marked_ms is some(ms) {
    return "{words.meters(flown.at(ms).height())} at {words.seconds(flown.at(ms).ms)}"
  }

  "peak of {words.meters(flown.peak().height())} at {words.seconds(flown.peak().ms)}"
}
