// Cleanup periods, and the forced stops that would cut them short.
import ./timeline { Basis, Event }

// The time from the first warning of a wrapper or a processor limit to its own forced stop.
pub data Period { warning: Event, stop: Event }

// The events have to be in order of time, as they are on the timeline.
pub fn periods(events: [Event]) -> List<Period> {
  var found = List<Period>(), seen = Set<(Size, Basis)>()
  for first in events {
    source = (first.depth, first.basis)
    if seen.has(source) { continue }
    seen.add(source)

    stop = events.first_where(event => event.is_forced() and (event.depth, event.basis) == source)
      else continue
    if stop.at > first.at { found.push(Period { warning: first, stop }) }
  }

  found
}

// Returns the first forced stop on this basis that cuts the period short. It's asked for each
// basis, so that an estimate can't hide a fixed deadline.
pub fn Period.cut_by(self, events: [Event], job_depth: Size, basis: Basis) -> Event? {
  require @warning.depth <= job_depth

  // No outer wrapper's forced stop before the period's end goes unreported.
  claim every outer in events {
    if basis == :fixed
        and outer.basis == :fixed
        and outer.signal == 9
        and outer.depth < @warning.depth
        and outer.at < @stop.at {
      result is some(cut) and cut.at <= outer.at
    }
  }

  claim if result is some(cut) {
    events.has(cut) and cut.signal == 9 and cut.basis == basis and cut.at < @stop.at
  }

  // A wrapper's warning is for the job, and a processor limit's is for the process that has it.
  warned = if @warning.basis == :fixed { job_depth } else { @warning.depth }
  events
    .filter(event => event.is_forced() and event.basis == basis and event.is_aimed_at(warned))
    .filter(event => event.at < @stop.at)
    // An inner stop that comes before the warning just ends an attempt before this one is needed.
    .filter(event => event.depth <= @warning.depth or event.at >= @warning.at)
    .min_by(event => event.at)
}
