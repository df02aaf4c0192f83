// What's saved between visits. It holds only the launches, and each day's survey is flown again
// from those, so that no saved text can hold a reading or an allowance that breaks the rules.
import json { Json }
import ./setup { Setup }
import ./survey { Survey }
import ./weather { Day }

// The best is the fewest strokes that have ever completed the day. Only the last `liable` launches
// can be charged for fetching, so text that was saved before that had a cost has none that can.
pub data Entry { launches: List<Setup> = [], best: Int? = none, liable: Int = 0 }
  where 0 <= liable <= launches.size

pub Entry is Json

// Each entry is under its day's name. The next visit opens on the day of the latest launch.
pub type Diary { entries: Map<Text, Entry> = Map(), pub readonly latest_day: Day = :monday }
  // No day's best stars ever fall.
  claim every method {
    every day: Day { @best_stars(day) >= (old self).best_stars(day) }
  }

pub Diary is Json

pub fn Diary.new() -> Diary { Diary {} }

pub fn Diary.entry(self, day: Day) -> Entry { @entries.get(day.name) else Entry {} }

pub fn Diary.survey(self, day: Day) -> Survey {
  claim result.day == day

  // A day that was saved before fetching had a cost pays only for its pumping.
  claim if @entry(day).liable == 0 {
    every attempt in result.attempts { attempt.fetching == 0 }
  }

  entry = @entry(day)
  Survey.after(day, entry.launches, entry.liable)
}

spec fn agree_except_on(day: Day, a: Diary, b: Diary) -> Bool {
  every other: Day { other == day or identical(a.entry(other), b.entry(other)) }
}

// Returns false if the day's survey refuses the launch.
pub fn Diary.launch(edit self, day: Day, setup: Setup) -> Bool {
  spec was = (old self).entry(day)
  spec earlier = (old self).survey(day)
  claim result == (setup.strokes <= earlier.strokes_left and not earlier.is_complete())
  claim if not result { identical(self, old self) }
  claim if result {
    @entry(day).launches == was.launches + [setup] and @latest_day == day
  }

  claim agree_except_on(day, self, old self)

  // Flying the saved launches again gives the survey as this launch left it.
  claim if result { identical(@survey(day), survey.launched(earlier, setup)) }
  claim every height: Int {
    if earlier.has_earned(height) { @survey(day).has_earned(height) }
  }

  // No earlier flight is charged again, or for the first time.
  claim if result {
    identical(@survey(day).attempts[..earlier.attempts.size], earlier.attempts[..])
  }

  // A score is only for completing the day, and it replaces only a worse one.
  claim if result {
    used = earlier.strokes_used() + setup.strokes
    is_record =
      @survey(day).is_complete() and (was.best is none or was.best is some(best) and used < best)
    @entry(day).best == if is_record { some(used) } else { was.best }
  }

  var after = @survey(day)
  if not after.launch(setup) { return false }
  @latest_day = day
  edit entry = @entries.get_or_insert(day.name, Entry {})
  entry.launches.push(setup)
  entry.liable += 1
  if after.is_complete() {
    used = after.strokes_used()
    entry.best = min(used, entry.best else used)
  }

  proof survey.replays_in_order(day, was.launches, @entry(day).launches, setup, was.liable)
  true
}

// The day gets its whole allowance back, and loses its readings. Its best result stays.
pub fn Diary.start_over(edit self, day: Day) {
  claim @entry(day).launches.is_empty() and @best(day) == (old self).best(day)
  claim @survey(day).strokes_left == day.allowance and @survey(day).attempts.is_empty()
  claim agree_except_on(day, self, old self)

  best = @best(day)
  if edit @entries.get(day.name) is some(entry) { entry = Entry { best } }
}

// The fewest strokes that have completed the day. The saved launches count as well as the saved
// score, since a change to the physics can complete a day that had been left unfinished.
pub fn Diary.best(self, day: Day) -> Int? {
  claim result == @entry(day).best
    or @survey(day).is_complete() and result == some(@survey(day).strokes_used())
  claim if @entry(day).best is some(score) { result is some(fewest) and fewest <= score }

  (saved, current) = (@entry(day).best, @survey(day))
  if not current.is_complete() { return saved }
  used = current.strokes_used()
  min(used, saved else used)
}

// A day that has never been completed has none.
pub fn Diary.best_stars(self, day: Day) -> Int {
  claim (result == 0) == (@best(day) is none)
  claim (result == 3) == (@best(day) is some(fewest) and fewest <= day.par)

  // A day that's complete has at least the stars for its strokes, whatever score was saved.
  claim if @survey(day).is_complete() { result >= stars(day, @survey(day).strokes_used()) }

  @best(day).map(used => stars(day, used)) else 0
}

// The next day that has never been completed, going round to Monday after Friday.
pub fn Diary.unfinished_after(self, day: Day) -> Day? {
  claim if result is some(next) { not @survey(next).is_complete() }

  Day.all
    .filter(it => @best(it) is none)
    .min_by(it => (Int(it) - Int(day) - 1).floor_mod(Day.all.size))
}

// Two stars are for strokes up to halfway from the par to the whole allowance.
pub fn stars(day: Day, strokes_used: Int) -> Int {
  claim 1 <= result <= 3 and (result == 3) == (strokes_used <= day.par)

  if strokes_used <= day.par { return 3 }
  if strokes_used <= (day.par + day.allowance) / 2 { 2 } else { 1 }
}
