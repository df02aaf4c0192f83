// Which noises a flight makes as its show moves on from one cue to the next.
import ./playback { Cue }
import ./survey { Attempt }

pub type Noise = puff | whoosh | pop | ping | thud | fanfare

pub fn between(attempt: Attempt, from: Cue, to: Cue) -> List<Noise> {
  if from is :pumping(before) and to is :pumping(after) {
    is_down =
      (after / playback.strokes_per_push).round() > (before / playback.strokes_per_push).round()
    return if is_down { [:puff] } else { [] }
  }

  start = playback.seen_ms(attempt.flight, from)
  end = playback.seen_ms(attempt.flight, to)
  schedule(attempt).filter(((ms, _)) => start < ms <= end).map(((_, noise)) => noise)
}

fn schedule(attempt: Attempt) -> List<(Int, Noise)> {
  flown = attempt.flight
  var noises: List<(Int, Noise)> = [(flown.setup.timer_ms(), :pop)]
  if flown.burnout().ms > 0 { noises.push((0, :whoosh)) }
  for reading in attempt.taken { noises.push((reading.ms, :ping)) }
  noises.push((flown.landing().ms, if attempt.kept.is_empty() { :thud } else { :fanfare }))
  noises
}
