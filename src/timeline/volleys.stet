// How many warnings each process gets. A Timeline keeps no warning that an earlier one stands for,
// but each of those may end a retry wrapper's pause. Nothing else needs them, so they're counted
// from the rows when the retries are forecast, and aren't stored.
part of timeline

// A warning that comes this many times at once. Each wrapper that passes it on can double that.
pub data Volley { warning: Event, count: Count }

// Returns every warning that a wrapper has sent or may send, whether its own or one passed on.
pub fn Timeline.volleys(self, layers: [Layer]) -> List<Volley> {
  var sent = List<Volley>()
  for depth, layer in layers {
    rows = @events.filter(event => event.depth == depth and event.basis == :fixed)
    if layer.wrapper.passes_on_warnings {
      sent += received(sent, depth, depth, layers)
        .filter(volley => volley.warning.may_be_passed_on(rows, depth, layers))
        .map(volley => Volley {
          warning: volley.warning.forwarded_by(depth, layers),
          count: if layer.wrapper.ignores_after_sending() { 1 } else { volley.count },
        })
    }

    if own_warning(rows, depth, layers) is some(warning) { sent.push(Volley { warning, count: 1 }) }
  }

  sent
}

// Returns those from outside the wrapper at `depth` that reach this member of it, with one volley
// for each signal and time.
pub fn received(sent: [Volley], depth: Size, member: Size, layers: [Layer]) -> List<Volley> {
  require member < layers.size

  claim every volley in result {
    volley.warning.depth < depth
      and is_in_reach(volley.warning, member, layers)
      and any other in sent { other.warning == volley.warning }
  }

  var merged = Map<(Signal, Duration), Volley>()
  for volley in sent {
    warning = volley.warning
    if warning.depth >= depth or not warning.reaches(member, layers) { continue }

    edit same = merged.get_or_insert((warning.signal, warning.at), Volley { warning, count: 0 })
    same.count = min(same.count + volley.count, retry_policy.unlimited)
    if warning.latest() > same.warning.latest() { same.warning = warning }
  }

  merged.values()
}

// `rows` has the events of the wrapper at `depth`, which this warning reaches.
fn Event.may_be_passed_on(self, rows: [Event], depth: Size, layers: [Layer]) -> Bool {
  require depth < layers.size

  layer = layers[depth]
  if not layer.wrapper.forwards(@signal) or @latest() < -layer.clock() { return false }

  passed = rows.filter(row => row.is_passed_on and row.signal == @signal)
  if passed.any(row => row.at == @at) { return true }

  has_sent_it = layer.wrapper.ignores_after_sending()
    and passed.any(row => not row.is_unsure and row.latest() <= @at)
  not has_sent_it
    and not @is_ignored_by(depth, layers)
    and not is_ignored_now(@signal, depth, layers)
}

// A deadline that has no row still sends its warning, unless its wrapper is sure to KILL by then.
fn own_warning(rows: [Event], depth: Size, layers: [Layer]) -> Event? {
  require depth < layers.size

  if rows.first_where(row => not row.is_forced() and not row.is_passed_on) is some(row) {
    return row
  }

  deadline = try own_deadline(layers[depth], depth, leeway(layers, depth))
  has_killed =
    rows.any(row => row.is_forced() and not row.is_unsure and row.latest() <= deadline.latest())
  if has_killed or deadline.is_forced() { none } else { deadline }
}
