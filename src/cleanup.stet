// Cleanup periods, and the forced stops that would cut them short.
import ./timeline { Basis, Event }

// The time from the first warning of a wrapper or a processor limit to its own forced stop, as that
// would be if nothing brought it forward.
pub data Period { warning: Event, end: Duration }

// The events have to be in order of time, as they are on the timeline.
pub fn periods(events: [Event]) -> List<Period> {
  var found = List<Period>(), seen = Set<(Size, Basis)>()
  for first in events {
    source = (first.depth, first.basis)
    if seen.has(source) { continue }
    seen.add(source)

    stop = events.first_where(event => event.is_forced() and (event.depth, event.basis) == source)
      else continue
    end = stop.at + stop.cuts_off
    if end > first.at { found.push(Period { warning: first, end }) }
  }

  found
}

// Returns the first forced stop on this basis that cuts the period short. It's asked for each
// basis, so that an estimate can't hide a fixed deadline.
pub fn Period.cut_by(self, events: [Event], job_depth: Size, basis: Basis) -> Event? {
  require @warning.depth <= job_depth

  // No wrapper's forced stop within the period goes unreported, nor an outer one before it.
  claim every stop in events {
    if basis == :fixed
        and stop.basis == :fixed
        and stop.signal == 9
        and (stop.depth <= @warning.depth
          or (@warning.basis == :fixed and stop.depth <= job_depth and stop.at >= @warning.at))
        and stop.at < @end {
      result is some(cut) and cut.at <= stop.at
    }
  }

  claim if result is some(cut) {
    events.has(cut) and cut.signal == 9 and cut.basis == basis and cut.at < @end
  }

  // A wrapper's warning is for the job, and a processor limit's is for the process that has it.
  warned = if @warning.basis == :fixed { job_depth } else { @warning.depth }
  events
    .filter(event => event.is_forced() and event.basis == basis and event.is_aimed_at(warned))
    .filter(event => event.at < @end)
    // An inner stop that comes before the warning just ends an attempt before this one is needed.
    .filter(event => event.depth <= @warning.depth or event.at >= @warning.at)
    .min_by(event => event.at)
}
