// Whether the running attempt has the time that it needs.
import ./durations { Length }
import ./timeline { Event }
import ./wrappers { Layer }

pub type Answer =
  | no(Event)        // This fixed deadline ends the job's time first.
  | incomplete       // There may be a deadline that the timeline doesn't have.
  | doubtful(Event)  // This comes first, though the job may outlive it.
  | probably         // It rests on a measured rate.
  | yes

pub fn Answer.fits(self) -> Bool { self is :probably | :yes }

pub fn answer(need: Length, events: [Event], layers: [Layer], is_complete: Bool) -> Answer {
  require every event in events { event.depth < layers.size }

  fixed = events.filter(event => event.basis == :fixed)
  if timeline.end_of_job(fixed, layers) is some(end) and end.at < need { return :no(end) }
  if not is_complete { return :incomplete }
  if events.min_by(event => event.at) is some(first) and first.at < need { return :doubtful(first) }
  if layers.any(layer => layer.usage.limits.is_limited()) { :probably } else { :yes }
}
