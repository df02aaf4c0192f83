// The page's state.
import ./rules/weather { Day }

pub var day = Day.monday

// How long the wind has been blowing the clouds along, in seconds.
pub var breeze_seconds = 0.0

pub fn choose_day(chosen: Day) { @day = chosen }

task blow {
  if Window.matches_media("(prefers-reduced-motion: reduce)") { return }
  loop { @breeze_seconds = await Window.next_frame() / 1000.0 }
}
