// What's saved between visits. It holds only the launches, and each day's survey is flown again
// from those, so that no saved text can hold a reading or an allowance that breaks the rules.
import json { Json }
import ./setup { Setup }
import ./survey { Survey }
import ./weather { Day }

// The best is the fewest strokes that have ever completed the day.
pub data Entry { launches: List<Setup> = [], best: Int? = none }
pub Entry is Json

// Each entry is under its day's name. The next visit opens on the day of the latest launch.
pub data Diary { entries: Map<Text, Entry> = Map(), latest_day: Day = :monday }
pub Diary is Json

pub fn Diary.entry(self, day: Day) -> Entry { @entries.get(day.name) else Entry {} }

pub fn Diary.survey(self, day: Day) -> Survey { Survey.after(day, @entry(day).launches) }

// Returns false if the day's survey refuses the launch.
pub fn Diary.launch(edit self, day: Day, setup: Setup) -> Bool {
  var after = @survey(day)
  if not after.launch(setup) { return false }
  @latest_day = day
  edit entry = @entries.get_or_insert(day.name, Entry {})
  entry.launches.push(setup)
  if after.is_complete() {
    used = after.strokes_used()
    entry.best = min(used, entry.best else used)
  }

  true
}

// The day gets its whole allowance back, and loses its readings. Its best result stays.
pub fn Diary.start_over(edit self, day: Day) {
  if edit @entries.get(day.name) is some(entry) { entry.launches.clear() }
}

// A day that has never been completed has none.
pub fn Diary.best_stars(self, day: Day) -> Int {
  @entry(day).best.map(used => stars(day, used)) else 0
}

// The next day that has never been completed, going round to Monday after Friday.
pub fn Diary.unfinished_after(self, day: Day) -> Day? {
  Day.all
    .filter(it => @entry(it).best is none)
    .min_by(it => (Int(it) - Int(day) - 1).floor_mod(Day.all.size))
}

// Two stars are for strokes up to halfway from the par to the whole allowance.
pub fn stars(day: Day, strokes_used: Int) -> Int {
  if strokes_used <= day.par { return 3 }
  if strokes_used <= (day.par + day.allowance) / 2 { 2 } else { 1 }
}
