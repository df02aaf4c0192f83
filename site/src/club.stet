// The page's state: the day, the diary, the next launch and the flight that's on show.
import storage
import widgets/dialog
import ./paint/pose { Pose }
import ./rules/diary { Diary }
import ./rules/estimate { Estimate }
import ./rules/noises
import ./rules/playback { Cue }
import ./rules/setup { Setup }
import ./rules/weather { Day }
import ./sound

// This brings back a reading on Monday, and leaves plenty to improve on.
const first_setup = Setup { water: 400, strokes: 12, tilt: 0, timer: 20 }

// A hidden tab gets no frames, so a longer gap than this counts as this long.
const longest_frame_ms = 250.0

// Earlier versions saved the week in :local, which a killed browser can undo. That's only read, and
// stands in until the first save. After that it's stale, even if the later text can't be read.
live old_week = storage.slot("diary", Diary(), on.outside_change: show_latest())
var opened_on_old_week = Storage.get(:unsent, "diary") is none

live saved = storage.slot(
  "diary",
  if @opened_on_old_week { @old_week.value } else { Diary() },
  area: :unsent,
  on.outside_change: take_outside_change(),
)

pub live is_diary_unreadable =
  @saved.is_unreadable or (@saved.found is none and @old_week.is_unreadable)

// Nothing has happened yet that could change the diary, apart from its coming back after a kill.
var is_just_opened = true

pub var day = @saved.value.latest_day
pub var next = latest_setup(@saved.value.latest_day)

// A launch is saved at once, so that leaving in mid-air can't win its strokes back. Until the
// rocket lands, the page goes on showing the readings and the stars from this earlier diary.
var before_launch: Diary? = none

// The flight that was picked from the logbook. Otherwise the latest one is on show.
var picked: Int? = none

// Where the show has got to, or none if nothing is playing.
pub var played: Cue? = none

// The time that the pointer is on in a graph.
var inspected_ms: Int? = none

// How long the wind has been blowing the clouds along, in seconds.
pub var breeze_seconds = 0.0

pub live is_in_air = @before_launch is not none
pub live revealed = @before_launch else @saved.value

// The survey counts a flight that's still in the air, and the notebook doesn't.
pub live survey = Frozen.of(@saved.value.survey(@day))
pub live notebook = if @is_in_air { Frozen.of(@revealed.survey(@day)) } else { @survey }

// The cost of fetching would give away where a flight is going to land, so it waits until then.
pub live strokes_left = if @is_in_air {
  @survey.strokes_left_in_air()
} else {
  @survey.strokes_left
}

// Where the next launch is expected to land, or none while that's hidden.
pub live next_estimate: Estimate? = if @played is none {
  estimate.for_next(@notebook.value, @next)
} else {
  none
}

pub live shown_index = @picked else (@survey.attempts.size - 1)
pub live shown = @survey.attempts.get(@shown_index).map(attempt => Frozen.of(attempt))

// The moment that's in the pictures, or none for the rocket that's waiting on the stand.
pub live cue: Cue? = if @played is none and @inspected_ms is some(ms) {
  :flying(ms)
} else {
  @played
}

pub live pose = match (@shown, @cue) {
  (some(attempt), some(now)) => Pose.at(attempt.flight, now)
  else => Pose.waiting(@next)
}

fn latest_setup(of: Day) -> Setup { @saved.value.entry(of).launches.last() else first_setup }

pub fn choose_day(chosen: Day) {
  if chosen == @day { return }
  show_latest()
  @day = chosen
  @next = latest_setup(chosen)
}

// The stand comes back into view, so that the change can be seen.
pub fn adjust(setup: Setup) {
  @next = setup
  @inspected_ms = none
}

pub fn inspect(ms: Int?) { @inspected_ms = ms }

pub fn launch() {
  if @is_in_air { return }
  (today, setup, before) = (@day, @next, @saved.value)
  if not @saved.change(it => it.launch(today, setup)) { return }
  show_latest()
  @before_launch = before
  play()
}

pub fn replay(index: Int) {
  if @is_in_air { return }
  @picked = index
  play()
}

pub action ask_to_start_over() {
  skip if running

  today = @day
  detail = "You'll get all {today.allowance} strokes back, and lose the day's flights and readings. Any stars stay."
  if await dialog.confirm(
    "Start {today.label} over?",
    detail,
    accept: "Start over",
    is_destructive: true,
  ) {
    start_over(today)
  }
}

pub fn start_over(today: Day) {
  show_latest()
  @saved.change(it => it.start_over(today))
}

action play() {
  restart if running

  attempt = @shown else return
  Window.scroll_into_view("field")
  var elapsed = 0.0
  @played = playback.cue_at(attempt.flight, elapsed)
  var last_frame = await Window.next_frame()
  while @played is some(before) {
    now = await Window.next_frame()
    elapsed += min(now - last_frame, longest_frame_ms)
    last_frame = now
    @played = playback.cue_at(attempt.flight, elapsed)
    for noise in noises.between(attempt.value, before, @played else before) { sound.play(noise) }
  }

  @before_launch = none
}

pub fn end_show() {
  play.stop()
  @inspected_ms = none
  @played = none
  @before_launch = none
}

fn show_latest() {
  end_show()
  @picked = none
}

task notice_first_event {
  await Window.wait_for(["click", "input", "keydown", "storage", "visibilitychange"])
  @is_just_opened = false
}

// What a kill took comes back a moment after the page opens, which then goes to the latest launch
// as it would have at first. Another tab's save moves nothing, so this waits to hear of one.
action take_outside_change() {
  restart if running

  show_latest()
  await sleep(1ms)
  if @is_just_opened {
    @day = @saved.value.latest_day
    @next = latest_setup(@day)
  }
}

task blow {
  if Window.matches_media("(prefers-reduced-motion: reduce)") { return }
  loop { @breeze_seconds = await Window.next_frame() / 1000.0 }
}
