// What takes the place of the controls once every height has been read.
import icons { Icon }
import ../club
import ../rules/diary
import ../rules/weather { Day }
import ../stories
import ../words

pub view Discovery() {
  day = club.day
  used = club.notebook.strokes_used()
  stars = diary.stars(day, used)

  <div class="discovery">
    <Stars count={stars}/>
    <p class="score">
      "{day.label} took {words.strokes(used)}."
      if stars < 3 { " Three stars take {day.par} or fewer." }
    </p>
    <h2>{stories.discovery(day)}</h2>
    <p>{stories.explanation(day)}</p>
    <footer>
      if club.revealed.unfinished_after(day) is some(next) {
        <button class="primary" on.click={club.choose_day(next)}>
          "On to {next.label}"<Icon name={icons.arrow_right}/>
        </button>
      } else {
        total = Day.all.sum(it => club.revealed.best_stars(it))
        <p><b>"The week is done, with {total} of {Day.all.size * 3} stars."</b></p>
      }
      <button on.click={club.ask_to_start_over()}>"Fly {day.label} again"</button>
    </footer>
  </div>
}

// A star's shape says whether it was earned, since a contrast theme takes its color away.
pub view Stars(count: Int) {
  <span class="stars" role="img" aria-label="{count} of 3 stars">
    for i in 0..3 {
      if i < count { <span class="earned">"★"</span> } else { <span>"☆"</span> }
    }
  </span>
}
