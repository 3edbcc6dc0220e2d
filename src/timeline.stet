// The one timeline of warnings and forced stops, and the time that it leaves the job.
import ./signals { Signal }
import ./wrappers { Layer }

pub data Event {
  at: Duration,  // The time from now, which is negative for the past.
  depth: Size,   // The position in the chain of the process that it comes from.
  signal: Signal,
}

// A job can catch any other signal, so the others are warnings.
pub fn Event.is_forced(self) -> Bool { @signal == signals.kill }

// A forced stop whose time has passed is overdue, since the job is still here.
pub fn Event.is_pending(self) -> Bool { @at >= 0s or @is_forced() }

// Returns the events in the order in which they strike.
pub fn build(layers: [Layer]) -> List<Event> {
  var events = List<Event>()
  for depth, layer in layers { events += deadlines(layer, depth) }
  events.sorted_by(event => (event.at, not event.is_forced()))
}

fn deadlines(layer: Layer, depth: Size) -> List<Event> {
  // Each deadline is counted from the wrapper's own start.
  claim if layer.wrapper.timeout is some(timeout) {
    any event in result {
      event.at == timeout - layer.age and event.signal == layer.wrapper.signal
    }
  }

  claim if layer.wrapper.kill_at is some(kill_at) {
    any event in result { event.at == kill_at - layer.age and event.is_forced() }
  }

  wrapper = layer.wrapper
  var events = List<Event>()
  if wrapper.timeout is some(timeout) {
    first = Event { at: timeout - layer.age, depth, signal: wrapper.signal }
    events.push(first)
    if not first.is_forced() and wrapper.kill_after is some(grace) {
      events.push(Event { ..first, at: first.at + grace, signal: signals.kill })
    }
  }

  if wrapper.kill_at is some(kill_at) {
    events.push(Event { at: kill_at - layer.age, depth, signal: signals.kill })
  }

  events
}

pub fn first_to_strike(events: [Event]) -> Event? {
  claim (result is none) == events.all(event => not event.is_pending())
  claim if result is some(first) {
    events.has(first) and first.is_pending() and every event in events {
      if event.at >= 0s { first.at <= event.at }
    }
  }

  events.filter(event => event.is_pending()).min_by(event => event.at)
}

// Returns the first event that the job won't survive, which may be a mere warning.
pub fn end_of_job(events: [Event], job: Layer) -> Event? {
  // The time left is never more than any forced stop allows.
  claim every stop in events {
    if stop.signal == 9 { result is some(end) and end.at <= stop.at }
  }

  claim if result is some(end) { events.has(end) and ends_job(end, job) }

  events.filter(event => ends_job(event, job)).min_by(event => event.at)
}

fn ends_job(event: Event, job: Layer) -> Bool {
  event.is_pending() and job.handling.reaction(event.signal) == :ends
}
