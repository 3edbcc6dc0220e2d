// The terms that the claims on `periods` use.
part of cleanup

// It runs from its source's first event to where that source's first KILL was to come.
spec fn is_period(period: Period, events: [Event]) -> Bool {
  events.has(period.warning)
    and is_first(period.warning, events)
    and period.end > period.warning.at
    and any stop in events {
      is_kill_of(stop, period.warning)
        and period.end == stop.at + stop.cuts_off
        and every other in events {
          if is_kill_of(other, period.warning) { stop.at <= other.at }
        }
    }
}

spec fn is_listed(first: Event, periods: [Period], events: [Event]) -> Bool {
  if is_first(first, events)
      and (any stop in events { is_kill_of(stop, first) })
      and every stop in events {
        if is_kill_of(stop, first) { stop.at + stop.cuts_off > first.at }
      } {
    any period in periods { has_source_of(period.warning, first) }
  }
}

spec fn is_first(first: Event, events: [Event]) -> Bool {
  every event in events {
    if has_source_of(event, first) { first.at <= event.at }
  }
}

spec fn is_kill_of(stop: Event, first: Event) -> Bool {
  stop.signal == signals.kill and has_source_of(stop, first)
}

spec fn has_source_of(event: Event, other: Event) -> Bool {
  event.depth == other.depth and event.basis == other.basis
}
