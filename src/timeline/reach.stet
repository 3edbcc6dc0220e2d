// Which processes a signal reaches, and which of those it ends.
part of timeline

// A wrapper acts on what it wraps, but a processor limit only on the process that has it.
pub fn Event.is_aimed_at(self, depth: Size) -> Bool {
  match @basis {
    :fixed => @depth <= depth
    :estimate => @depth == depth
  }
}

// A signal can miss what it's aimed at. GNU timeout signals only its own process group, for
// example, and a second timeout inside it starts a new one. This is true if it would reach `target`
// from any of its wrapper's members.
pub fn Event.reaches(self, target: Size, layers: [Layer]) -> Bool {
  require target < layers.size

  claim result == is_in_reach(self, target, layers)

  if not @is_aimed_at(target) { return false }
  if target <= @depth + 1 { return true }

  any_member(@depth, layers, sender => sender < target and @reaches_from(sender, target, layers))
}

// It reaches `target` whichever of the members above that sends it.
pub fn Event.surely_reaches(self, target: Size, layers: [Layer]) -> Bool {
  require target < layers.size

  claim result == is_in_sure_reach(self, target, layers)

  if not @is_aimed_at(target) { return false }
  if target <= @depth + 1 { return true }

  not any_member(
    @depth,
    layers,
    sender => sender < target and not @reaches_from(sender, target, layers),
  )
}

pub fn Event.reaches_any_member(self, depth: Size, layers: [Layer]) -> Bool {
  any_member(depth, layers, member => @reaches(member, layers))
}

fn Event.reaches_from(self, sender: Size, target: Size, layers: [Layer]) -> Bool {
  require @depth <= sender < target < layers.size

  target == sender + 1 or match layers[@depth].wrapper.reach {
    :descendants => true
    :own_group => layers[target].group == layers[sender].group
    :child_group => layers[target].group == layers[sender + 1].group
    :child => false
  }
}

pub fn Event.ends(self, target: Size, layers: [Layer]) -> Bool {
  require target < layers.size

  claim result == ((@depth < target or @basis == :estimate) and is_lethal(self, target, layers))

  (@depth < target or @basis == :estimate)
    and @reaches(target, layers)
    and @is_fatal_to(layers[target])
}

fn Event.surely_ends(self, target: Size, layers: [Layer]) -> Bool {
  require target < layers.size

  @ends(target, layers) and @surely_reaches(target, layers)
}

fn Event.ends_any(self, layers: [Layer]) -> Bool {
  for depth in @depth + 1..layers.size {
    if @ends(depth, layers) { return true }
  }

  false
}

fn Event.is_fatal_to(self, layer: Layer) -> Bool { layer.handling.reaction(@signal) == :ends }

// Returns the process whose end at this event would end the job's run. That's the job itself if the
// signal reaches it. Otherwise it's one that the job runs under, and the job is left an orphan.
pub fn Event.victim(self, layers: [Layer]) -> Size? {
  require @depth < layers.size

  job = layers.size - 1
  if not @is_aimed_at(job) { return none }
  if @reaches(job, layers) and @is_fatal_to(layers[job]) { return job }

  for sender in @depth..min(past_members(@depth, layers), job) {
    if @reaches_from(sender, job, layers) { continue }

    for depth in sender + 1..job {
      if @reaches_from(sender, depth, layers) and @is_fatal_to(layers[depth]) { return depth }
    }
  }

  none
}
