// Keeps the diary in the browser, where it outlasts a reload, a killed browser and a new version.
import storage
import ./rules/diary { Diary }
import ./rules/setup { Setup }
import ./rules/weather { Day }

// `outside_change` is for any change that this tab didn't make. If that was the return of what a
// kill took, and the player hasn't yet touched the page, `recovery` follows it.
pub helper saved_diary(on.outside_change, on.recovery) {
  // Earlier versions saved the week in :local, which a killed browser can undo. That's only read,
  // and stands in until the first save. After that it's stale, even if the new text can't be read.
  live old_week = storage.slot("diary", Diary(), on.outside_change: on.outside_change())
  var opened_on_old_week = Storage.get(:unsent, "diary") is none

  // Nothing here is ever sent. The area is named for work that a server doesn't have yet, but it's
  // the only one that outlasts a kill, since Stet keeps a second copy of it in IndexedDB.
  live week = storage.slot(
    "diary",
    if @opened_on_old_week { @old_week.value } else { Diary() },
    area: :unsent,
    on.outside_change: announce_outside_change(),
  )

  // Stet puts back what a kill took a moment after the page opens, and reports it just as it does
  // another tab's save. So a change counts as a recovery only while nothing else could explain it.
  var is_just_opened = true

  pub live value = @week.value
  pub live is_unreadable = @week.is_unreadable or (@week.found is none and @old_week.is_unreadable)

  // Returns false if the diary refuses the launch.
  pub fn launch(day: Day, setup: Setup) -> Bool { @week.change(it => it.launch(day, setup)) }

  pub fn start_over(day: Day) { @week.change(it => it.start_over(day)) }

  task notice_first_event {
    await Window.wait_for([
      // The player has begun, and may have chosen a day or moved a slider.
      "click", "input", "keydown",
      // Another tab has saved.
      "storage",
      // The page was left, and on coming Back it may find what another tab saved meanwhile.
      "visibilitychange",
    ])
    @is_just_opened = false
  }

  action announce_outside_change() {
    restart if running

    on.outside_change()

    // The slot hears a "storage" event before the task above does, so wait for that to catch up.
    await sleep(1ms)
    if @is_just_opened { on.recovery() }
  }
}
