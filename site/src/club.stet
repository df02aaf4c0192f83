// The page's state: the day, the diary and the next launch.
import storage
import ./rules/diary { Diary }
import ./rules/setup { Setup }
import ./rules/weather { Day }

// This brings back a reading on Monday, and leaves plenty to improve on.
const first_setup = Setup { water: 400, strokes: 12, tilt: 0, timer: 20 }

live saved = storage.slot("diary", Diary {})

pub var day = @saved.value.latest_day
pub var next = latest_setup(@saved.value.latest_day)

pub live notebook = Frozen.of(@saved.value.survey(@day))

// How long the wind has been blowing the clouds along, in seconds.
pub var breeze_seconds = 0.0

fn latest_setup(of: Day) -> Setup { @saved.value.entry(of).launches.last() else first_setup }

pub fn choose_day(chosen: Day) {
  if chosen == @day { return }
  @day = chosen
  @next = latest_setup(chosen)
}

pub fn adjust(setup: Setup) { @next = setup }

pub fn launch() {
  (today, setup) = (@day, @next)
  _ = @saved.change(it => it.launch(today, setup))
}

task blow {
  if Window.matches_media("(prefers-reduced-motion: reduce)") { return }
  loop { @breeze_seconds = await Window.next_frame() / 1000.0 }
}
