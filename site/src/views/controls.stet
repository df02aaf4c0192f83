// The sliders that set up a launch, and the button that makes it.
import icons { Icon }
import ../club
import ../rules/bottle { Bottle }
import ../rules/setup { Setup }
import ../words

pub view Controls() {
  <form on.submit={club.launch()}>
    <Sliders next={club.next}/>
    <Expectation/>
    <Allowance/>
    <LaunchButton/>
  </form>
}

view Sliders(next: Setup) {
  pumped = Bottle.pumped(next.water, next.strokes)
  pressure = if pumped.pressure == bottle.valve_pressure { "valve open" } else { words.bar(pumped) }

  <div class="sliders">
    <Slider
      name="Water"
      icon={icons.droplet}
      shown="{next.water} mL"
      min="0"
      max={setup.max_water}
      step={setup.water_step}
      amount={next.water}
      on.slide={club.adjust(Setup { ..club.next, water: value })}
    />
    <Slider
      name="Pump strokes"
      icon={icons.gauge}
      shown="{next.strokes} · {pressure}"
      min="1"
      max={setup.max_strokes}
      amount={next.strokes}
      on.slide={club.adjust(Setup { ..club.next, strokes: value })}
    />
    <Slider
      name="Tilt"
      icon={icons.triangle_right}
      shown={words.tilt(next.tilt)}
      min={-setup.max_tilt}
      max={setup.max_tilt}
      amount={next.tilt}
      on.slide={club.adjust(Setup { ..club.next, tilt: value })}
    />
    <Slider
      name="Parachute timer"
      icon={icons.timer}
      shown={words.seconds(next.timer_ms())}
      min={setup.min_timer}
      max={setup.max_timer}
      amount={next.timer}
      on.slide={club.adjust(Setup { ..club.next, timer: value })}
    />
  </div>
}

view Slider(name: Str, icon: icons.Drawing, shown: Str, amount: Int, on.slide: Int, ...input) {
  <label class="slider">
    <span><Icon name={icon}/>{name}<b>{shown}</b></span>
    <input
      type="range"
      aria-label={name}
      aria-valuetext={shown}
      ...
      value={amount}
      on.input={on.slide(value)}
    />
  </label>
}

view Expectation() {
  <div class="estimate" role="status">
    if club.next_estimate is some(estimate) {
      verb = if estimate.unread is none { "Will" } else { "Should" }
      <p class.outside={estimate.is_over_fence()}>
        "{verb} land {words.landing(estimate.x)}"
        if estimate.is_over_fence() { ", over the fence" }
      </p>
      if estimate.unread is some(height) {
        <small>"The wind at {height} m hasn't been read."</small>
      }
    }
  </div>
}

// The striped end of the bar is what the next launch would cost.
view Allowance() {
  left = club.strokes_left
  cost = min(club.next.strokes, left)
  percent = 100.0 / F64(club.day.allowance)

  <div class="allowance">
    <p><b>{left}</b>" of {club.day.allowance} strokes left"</p>
    if not club.survey.attempts.is_empty() {
      <button type="button" class="link" on.click={club.ask_to_start_over()}>"Start over"</button>
    }
    <div class="bar">
      <div class="spare" style.width="{F64(left - cost) * percent}%"></div>
      <div class="cost" style.width="{F64(cost) * percent}%"></div>
    </div>
    <small>"Three stars take {words.strokes(club.day.par)} or fewer"</small>
  </div>
}

view LaunchButton() {
  live refusal = why_not()

  // A button that's only marked as disabled keeps the focus, ready for the next launch.
  <button class="primary launch" aria-disabled={@refusal is not none}>
    if @refusal is some(reason) { {reason} } else { <Icon name={icons.rocket}/>"Launch" }
  </button>
}

fn why_not() -> Text? {
  left = club.strokes_left
  if club.is_in_air { return "Stand clear!" }
  if left == 0 { return "No strokes left" }
  if club.next.strokes > left { return "Only {words.strokes(left)} left" }
  none
}
