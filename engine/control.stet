// Unfolds statements into the circuit. Throughout, `go` is the wire that's on if control gets here.
part of instant

// Whether a node runs from its beginning, or from where it paused.
type Entry = start | resume

// One possible run of a node in this instant. A node in a loop can have several: the pass that is
// ending, and one that is starting. The visits inside this one come after it, up to `end`.
type Visit {
  node: NodeId,
  paused: Wire = off,
  end: Size = 0,
  // If this starts a pass of a `repeat`, which one it is, counting from 1.
  pass_number: Size? = none,
  // If this is the last pass of a `repeat` that put off others, one of those may pause instead.
  stands_in_for: RepeatId? = none,
  // The signals that the node declares.
  scope: ScopeId? = none,
}

fn Instant.run(edit self, node: NodeId, entry: Entry, go: Wire) -> Ends {
  // An emitter that control might reach is counted.
  claim if not is_at(old @circuit.levels, go, :low) {
    match old @code.nodes[node] {
      :emit(signal) | :send(signal, _) => @net_in_scope(signal) is some(net) and net.counts(go)
      else => true
    }
  }

  if @circuit.is_off(go) { return Ends {} }
  visit = @visits.size
  @visits.push(Visit { node })
  ends = match @code.nodes[node] {
    :pause => if entry == :start { Ends { paused: go } } else { Ends { finished: go } }
    :emit(signal) => {
      @emit(signal, go)
      Ends { finished: go }
    }
    :send(signal, term) => Ends { finished: @send(signal, @evaluate_alone(term, go), go) }
    :assign(variable, term) => {
      value = @evaluate_alone(term, go)
      Ends { finished: @schedule(value.ready, :assign(variable, value.source)) }
    }
    :sequence(steps) => @run_sequence(node, steps, entry, go)
    :parallel(branches) => match entry {
      :start => @run_parallel(branches, :start, go)
      :resume => @run_parallel(@memory.paused_children[node], :resume, go)
    }
    :race(race) => @run_race(node, race, entry, go)
    :when(test, then, otherwise) => match entry {
      :start => @start_when(test, then, otherwise, go)
      :resume => @run(@paused_child(node), :resume, go)
    }
    :forever(body, name) => @run_forever(body, name, entry, go)
    :repeat(count, body) => @run_repeat(node, count, body, entry, go)
    :abort(abort) => @run_abort(node, abort, entry, go)
    :suspend(test, body) => match entry {
      :start => @run(body, :start, go)
      :resume => @resume_suspend(test, body, go)
    }
    :trap(body, _) => @run(body, entry, go).caught(edit @circuit)
    :exit(traps_passed) => Ends.of_exit(traps_passed, go)
    :with_signals(signals, body) => {
      scope = @enter_scope(signals, entry)
      @visits[visit].scope = scope
      inner = @run(body, entry, go)
      @leave_scope(scope)
      inner
    }
  }

  @visits[visit].paused = ends.paused
  @visits[visit].end = @visits.size
  ends
}

// Returns the child that a node paused in, if it's a kind that runs one child at a time.
fn Instant.paused_child(self, node: NodeId) -> NodeId { @memory.paused_children[node][0] }

// Starts a node if what came before it finishes, and makes `ends` cover them both.
fn Instant.continue_with(edit self, edit ends: Ends, node: NodeId) {
  ends.include(@run(node, :start, ends.take_finished()), edit @circuit)
}

fn Instant.run_sequence(edit self, node: NodeId, steps: [NodeId], entry: Entry, go: Wire) -> Ends {
  var ends = Ends { finished: go }, first = 0
  if entry == :resume {
    current = @paused_child(node)
    ends = @run(current, :resume, go)
    first = steps.partition_point(step => step <= current)
  }

  for step in steps[first..] {
    if @circuit.is_off(ends.finished) { break }
    @continue_with(edit ends, step)
  }

  ends
}

fn Instant.run_parallel(edit self, branches: [NodeId], entry: Entry, go: Wire) -> Ends {
  var ends = Ends { finished: go }
  for branch in branches {
    ends = ends.alongside(@run(branch, entry, go), edit @circuit)
  }

  ends
}

fn Instant.start_when(
  edit self,
  test: Test<V, A>,
  then: NodeId,
  otherwise: NodeId,
  go: Wire,
) -> Ends {
  (yes, no) = @branch(test, go)
  var ends = @run(then, :start, yes)
  ends.include(@run(otherwise, :start, no), edit @circuit)
  ends
}

// Returns the wires for control going on when a condition is true, and when it's false.
fn Instant.branch(edit self, test: Test<V, A>, go: Wire) -> (Wire, Wire) {
  var after_reads = go
  truth = @truth(test, edit after_reads)
  @split(after_reads, truth)
}

fn Instant.split(edit self, go: Wire, truth: Wire) -> (Wire, Wire) {
  falsehood = @circuit.opposite(truth)
  (@circuit.both(go, truth), @circuit.both(go, falsehood))
}

fn Instant.run_forever(edit self, body: NodeId, name: Str, entry: Entry, go: Wire) -> Ends {
  var ends = if entry == :start { Ends { finished: go } } else { @run(body, :resume, go) }
  @continue_with(edit ends, body)
  @add_endless_loop(ends.take_finished(), name)
  ends
}

fn Instant.run_abort(
  edit self,
  node: NodeId,
  abort: AbortNode<V, A>,
  entry: Entry,
  go: Wire,
) -> Ends {
  if entry == :start and abort.from == :next_instant { return @run(abort.body, :start, go) }
  if entry == :resume and @paused_child(node) == abort.handler {
    return @run(abort.handler, :resume, go)
  }

  var ends = Ends {}, aborted = off
  match abort.strength {
    :strong => {
      (yes, no) = @branch(abort.trigger, go)
      ends = @run(abort.body, entry, no)
      aborted = yes
    }
    :weak => {
      var body_go = go
      truth = @truth(abort.trigger, edit body_go)
      body_visit = @visits.size
      ends = @run(abort.body, entry, body_go)
      (aborted, ends.paused) = @split(ends.paused, truth)

      // If the handler pauses, this node is kept, and the aborted body mustn't be kept with it.
      @visits[body_visit].paused = ends.paused
    }
  }

  ends.include(@run(abort.handler, :start, aborted), edit @circuit)
  ends
}

// A body that's frozen doesn't end the instant paused, so nothing overwrites its memory.
fn Instant.resume_suspend(edit self, test: Test<V, A>, body: NodeId, go: Wire) -> Ends {
  (frozen, running) = @branch(test, go)
  var ends = @run(body, :resume, running)
  ends.include(Ends { paused: frozen }, edit @circuit)
  ends
}

// The wire that this returns only has a meaning if `go` is on. It moves `go` as `evaluate` does.
fn Instant.truth(edit self, test: Test<V, A>, edit go: Wire) -> Wire {
  claim if test is :present(signal) {
    @net_in_scope(signal) is some(net) and net.is_tested_by(result)
  }

  match test {
    :present(signal) => @presence(signal)
    :was_present(signal) => if @was_present(@net_of(signal)) { on } else { off }
    :decide(action, terms) => {
      (arguments, ready) = @evaluate_all(terms, edit go)
      @schedule(ready, :decide(action, arguments))
    }
    :negated(inner) => @circuit.opposite(@truth(inner, edit go))
    :all_of(parts) => {
      var truth = on
      for part in parts { truth = @circuit.both(truth, @truth(part, edit go)) }
      truth
    }
    :any_of(parts) => {
      var truth = off
      for part in parts { truth = @circuit.either(truth, @truth(part, edit go)) }
      truth
    }
  }
}
