// Whether the running attempt has the time that it needs.
import ./durations { Length }
import ./signals
import ./timeline { Event, Timeline }
import ./wrappers { Layer }

pub type Answer =
  | no(Event)        // This fixed deadline ends the job's time first.
  | incomplete       // There may be a deadline that the timeline doesn't have.
  | doubtful(Event)  // This comes first, though the job may outlive it.
  | probably         // It rests on a measured rate.
  | yes

pub fn Answer.fits(self) -> Bool { self is :probably | :yes }

pub fn answer(need: Length, timeline: Timeline, layers: [Layer], is_complete: Bool) -> Answer {
  require every event in timeline.events { event.depth < layers.size }

  // Work is never said to fit if the report is incomplete, or if any signal comes before it's done.
  // Otherwise it always is.
  claim result.fits() == (is_complete and every event in timeline.events { event.at >= need })

  // It's only plain "yes" if no process has a processor limit.
  claim if result == :yes {
    every layer in layers {
      layer.usage.limits.soft is none and layer.usage.limits.hard is none
    }
  }

  // "No" never rests on an estimate, and is given for any wrapper's KILL that comes too soon.
  claim if result is :no(end) {
    timeline.events.has(end) and end.basis == :fixed and end.at < need
  }

  claim every stop in timeline.events {
    if stop.basis == :fixed and stop.signal == signals.kill and stop.at < need { result is :no(_) }
  }

  if timeline.without_estimates().end_of_job(layers) is some(end) and end.at < need {
    return :no(end)
  }

  if not is_complete { return :incomplete }
  if timeline.events.min_by(event => event.at) is some(first) and first.at < need {
    return :doubtful(first)
  }

  if layers.any(layer => layer.usage.limits.is_limited()) { :probably } else { :yes }
}
