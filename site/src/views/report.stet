// The panel that briefs the player, commentates on a flight and then goes over it.
import ../club
import ../debrief
import ../paint/pose { Pose }
import ../rules/flight { Flight }
import ../rules/logger
import ../rules/playback
import ../rules/survey { Attempt }
import ../stories
import ../words

pub view Report() {
  live logged = logged_so_far()

  <section class="report panel" role="status">
    if club.played is not none and club.shown is some(attempt) {
      <h2>{commentary(attempt.flight, club.pose)}</h2>
      <p class="muted">{stories.forecast(club.day)}</p>
      if not @logged.is_empty() {
        <p class="logged"><b>"Logged so far: {words.heights(@logged)}"</b></p>
      }
    } else if club.shown is some(attempt) {
      <Debrief attempt={attempt}/>
    } else {
      <Briefing/>
    }
  </section>
}

view Briefing() {
  <h2>"{club.day.label}: {club.day.title}"</h2>
  <p>{stories.forecast(club.day)}</p>
  <p>
    "The club wants the temperature at each dashed line. The rocket logs the lines that it passes "
    "in the {logger.logging_ms / 1000} seconds after its parachute opens. "
    <b>"Land inside the fence to keep them."</b>
    " Fetching a rocket from over the fence costs {words.strokes(survey.fetching_cost)}."
  </p>
}

view Debrief(attempt: Frozen<Attempt>) {
  live remarks = debrief.remarks(club.survey.value, club.shown_index)

  <small class="muted">"Flight {club.shown_index + 1}"</small>
  <h2 class.success={not attempt.kept.is_empty()}>{debrief.headline(attempt.value)}</h2>
  <ul>
    for remark in @remarks { <li class.danger={remark.is_warning}>{remark.text}</li> }
  </ul>
}

fn logged_so_far() -> List<Int> {
  attempt = club.shown else return []
  seen_ms = playback.seen_ms(attempt.flight, club.played)
  attempt.taken.filter(reading => reading.ms <= seen_ms).map(reading => reading.height)
}

fn commentary(flown: Flight, pose: Pose) -> Str {
  if not pose.is_launched { return "Pumping…" }
  if pose.sample.ms >= flown.landing().ms { return "It's on the ground." }

  match playback.phase(pose.setup, pose.sample) {
    :thrust => "The air drives the water out, in slow motion…"
    :coast => "Coasting…"
    :logging => "The parachute is open, and the logger is running…"
    :drift => "Drifting down, in fast forward…"
  }
}
