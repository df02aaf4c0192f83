// What's on show: the day, the next launch, and the flight that's playing or being looked at.
import widgets/dialog
import ./paint/pose { Pose }
import ./rules/diary { Diary }
import ./rules/estimate { Estimate }
import ./rules/noises
import ./rules/playback { Cue }
import ./rules/setup { Setup }
import ./rules/weather { Day }
import ./saving
import ./sound

// This brings back a reading on Monday, and leaves plenty to improve on.
const first_setup = Setup { water: 400, strokes: 12, tilt: 0, timer: 20 }

// A hidden tab gets no frames, so a longer gap than this counts as this long.
const longest_frame_ms = 250.0

// After a kill, the page goes where it would have opened if it had had the whole diary at first.
live saved = saving.saved_diary(
  on.outside_change: show_latest(),
  on.recovery: @plan = as_left(@saved.value.latest_day),
)

pub live is_diary_unreadable = @saved.is_unreadable

// The day that's open, and the launch that's on the sliders.
data Plan { day: Day, next: Setup }

var plan = as_left(@saved.value.latest_day)
pub live day = @plan.day
pub live next = @plan.next

// A launch is saved at once, so that leaving in mid-air can't win its strokes back. Until the
// rocket lands, the page goes on showing the readings and the stars from this earlier diary.
var before_launch: Diary? = none

// The flight that was picked from the logbook. Otherwise the latest one is on show.
var picked: Int? = none

// Where the show has got to, or none if nothing is playing.
pub var played: Cue? = none

// The time that the pointer is on in a graph.
var inspected_ms: Int? = none

// How long the wind has been blowing the clouds along, in seconds.
pub var breeze_seconds = 0.0

pub live is_in_air = @before_launch is not none
pub live revealed = @before_launch else @saved.value

// The survey counts a flight that's still in the air, and the notebook doesn't.
pub live survey = Frozen.of(@saved.value.survey(@day))
pub live notebook = if @is_in_air { Frozen.of(@revealed.survey(@day)) } else { @survey }

// The cost of fetching would give away where a flight is going to land, so it waits until then.
pub live strokes_left = if @is_in_air {
  @survey.strokes_left_in_air()
} else {
  @survey.strokes_left
}

// Where the next launch is expected to land, or none while that's hidden.
pub live next_estimate: Estimate? = if @played is none {
  estimate.for_next(@notebook.value, @next)
} else {
  none
}

pub live shown_index = @picked else (@survey.attempts.size - 1)
pub live shown = @survey.attempts.get(@shown_index).map(attempt => Frozen.of(attempt))

// The moment that's in the pictures, or none for the rocket that's waiting on the stand.
pub live cue: Cue? = if @played is none and @inspected_ms is some(ms) {
  :flying(ms)
} else {
  @played
}

pub live pose = match (@shown, @cue) {
  (some(attempt), some(now)) => Pose.at(attempt.flight, now)
  else => Pose.waiting(@next)
}

// A day opens with the sliders at its latest launch.
fn as_left(day: Day) -> Plan {
  Plan { day, next: @saved.value.entry(day).launches.last() else first_setup }
}

pub fn choose_day(chosen: Day) {
  if chosen == @day { return }
  show_latest()
  @plan = as_left(chosen)
}

// The stand comes back into view, so that the change can be seen.
pub fn adjust(setup: Setup) {
  @plan.next = setup
  @inspected_ms = none
}

pub fn inspect(ms: Int?) { @inspected_ms = ms }

pub fn launch() {
  if @is_in_air { return }
  before = @saved.value
  if not @saved.launch(@day, @next) { return }
  show_latest()
  @before_launch = before
  play()
}

pub fn replay(index: Int) {
  if @is_in_air { return }
  @picked = index
  play()
}

pub action ask_to_start_over() {
  skip if running

  today = @day
  detail = "You'll get all {today.allowance} strokes back, and lose the day's flights and readings. Any stars stay."
  if await dialog.confirm(
    "Start {today.label} over?",
    detail,
    accept: "Start over",
    is_destructive: true,
  ) {
    start_over(today)
  }
}

pub fn start_over(today: Day) {
  show_latest()
  @saved.start_over(today)
}

action play() {
  restart if running

  attempt = @shown else return
  Window.scroll_into_view("field")
  var elapsed = 0.0
  @played = playback.cue_at(attempt.flight, elapsed)
  var last_frame = await Window.next_frame()
  while @played is some(before) {
    now = await Window.next_frame()
    elapsed += min(now - last_frame, longest_frame_ms)
    last_frame = now
    @played = playback.cue_at(attempt.flight, elapsed)
    for noise in noises.between(attempt.value, before, @played else before) { sound.play(noise) }
  }

  @before_launch = none
}

pub fn end_show() {
  play.stop()
  @inspected_ms = none
  @played = none
  @before_launch = none
}

fn show_latest() {
  end_show()
  @picked = none
}

task blow {
  if Window.matches_media("(prefers-reduced-motion: reduce)") { return }
  loop { @breeze_seconds = await Window.next_frame() / 1000.0 }
}
