// Unfolds the passes of a `repeat` as control reaches them, since its count can be far more than
// the passes that will run.
//
// Once it's uncertain whether the next pass will start, only the last one is unfolded. Until
// control reaches that, it might do just what those before it might, so it stands in for them: it
// keeps the signals that they might emit from being absent, and shows how they might end.
part of instant

type RepeatId = index of Instant.repeats

// How far a visit to a repeat has got.
type Progress {
  node: NodeId,
  // The passes that haven't started, including the last, and whether the first of them does.
  passes_left: Size,
  next: Wire,
}

// A visit to a repeat that has put off some of its passes.
type Repeat {
  progress: Progress,
  scope: ScopeId?,
  position: Position,
  // The latest of the passes that were put off. Those before it have finished.
  latest: Pass = Pass {},
  last: Ends,
  // These are loose wires, which are connected once there's no pass left to unfold. They say
  // whether the last pass starts, and whether any of the passes pauses or exits.
  last_go: Wire,
  promised: Ends,
  is_joined: Bool = false,
}

// A pass that can't pause has nothing to be remembered, so its visits aren't kept.
type Pass { ends: Ends = Ends {}, visit: Size? = none }

fn Instant.run_repeat(
  edit self,
  node: NodeId,
  count: Size,
  body: NodeId,
  entry: Entry,
  go: Wire,
) -> Ends {
  var ends = Ends { finished: go }, passes_left = count
  if entry == :resume {
    ends = @run(body, :resume, go)

    // A restored repeat may have started more passes than its count. This one is then its last.
    passes_left = max(count - @memory.passes_started[node], 0)
  }

  if passes_left == 0 or @circuit.is_off(ends.finished) { return ends }
  var progress = Progress { node, passes_left, next: @admit(node, ends.take_finished()) }
  if @run_certain_passes(edit progress) is some(latest) { ends.include(latest.ends, edit @circuit) }
  if @circuit.is_off(progress.next) { return ends }

  rest = if progress.passes_left == 1 {
    @run_pass(body, count, progress.next).ends
  } else {
    @put_off_passes(progress)
  }

  ends.include(rest, edit @circuit)
  ends
}

// Unfolds the passes that are certain to start, short of the last one, and returns the latest of
// them. Those before it have finished, so they can't pause or exit. This is inline so that
// nested repeats don't take another frame of the stack at each level.
inline fn Instant.run_certain_passes(edit self, edit progress: Progress) -> Pass? {
  :repeat(count, body) = @code.nodes[progress.node] else panic("only a repeat has passes")
  var latest: Pass? = none
  while progress.passes_left > 1 and @circuit.is_on(progress.next) {
    progress.passes_left -= 1
    var pass = @run_pass(body, count - progress.passes_left, on)
    progress.next = @admit(progress.node, pass.ends.take_finished())
    latest = pass
  }

  latest
}

// Counts a pass if control reaches it, and returns the wire on which it starts.
fn Instant.admit(edit self, repeat: NodeId, go: Wire) -> Wire {
  // Most passes can start at once, and making a job of each would slow a long repeat by a fifth.
  if @circuit.is_on(go) and @passes.start(repeat) { on } else { @schedule(go, :start_pass(repeat)) }
}

fn Instant.run_pass(edit self, body: NodeId, number: Size, go: Wire) -> Pass {
  visit = @visits.size
  ends = @run(body, :start, go)
  if @circuit.is_off(ends.paused) {
    @visits.truncate(visit)
    return Pass { ends }
  }

  @visits[visit].pass_number = number
  Pass { ends, visit }
}

// Returns the ends of all the passes that are left.
fn Instant.put_off_passes(edit self, progress: Progress) -> Ends {
  :repeat(count, body) = @code.nodes[progress.node] else panic("only a repeat has passes")
  position = @next_position()
  last_go = @circuit.loose()
  last = @run_pass(body, count, last_go)

  // If a pass can't finish in this instant, no other can follow it, so this one is the next.
  if @circuit.is_off(last.ends.finished) {
    if last.visit is some(visit) {
      @visits[visit].pass_number = count - progress.passes_left + 1
    }

    @circuit.connect(last_go, progress.next)
    return last.ends
  }

  id = RepeatId(@repeats.size)
  promised = last.ends.promise(edit @circuit)
  @repeats.push(Repeat { progress, scope: @scope, position, last: last.ends, last_go, promised })

  if last.visit is some(visit) { @visits[visit].stands_in_for = id }
  for (promise, way) in promised.paired_with(last.ends) {
    @remind(@circuit.opposite(way), :rule_out(promise))
  }

  @remind(@circuit.decided(progress.next), :continue_repeat(id))
  promised
}

// Goes on with a repeat that put off its passes, now that it's known whether the next one starts.
fn Instant.continue_repeat(edit self, id: RepeatId) {
  var progress = @repeats[id].progress
  if @circuit.is_on(progress.next) { @return_to(@repeats[id].scope) }
  @position.within = id
  if @run_certain_passes(edit progress) is some(latest) { @repeats[id].latest = latest }
  @repeats[id].progress = progress
  if progress.passes_left == 1 or @circuit.is_off(progress.next) {
    @join_passes(id)
  } else {
    @remind(@circuit.decided(progress.next), :continue_repeat(id))
  }
}

// Connects a repeat's loose wires, once no more of its passes will be unfolded.
fn Instant.join_passes(edit self, id: RepeatId) {
  edit repeat = @repeats[id]
  repeat.is_joined = true
  repeat.last.include(repeat.latest.ends, edit @circuit)
  for (promise, way) in repeat.promised.paired_with(repeat.last) {
    if @circuit.is_loose(promise) { @circuit.connect(promise, way) }
  }

  // If it's stuck, the last pass still stands in for several, each of which waits for the end of
  // another. So it waits for its own end, and a paradox is blamed as if they were all there.
  var go = repeat.progress.next
  if repeat.progress.passes_left > 1 and not @circuit.is_off(go) {
    go = @circuit.either(go, repeat.last.finished)
  }

  @circuit.connect(repeat.last_go, go)
}
