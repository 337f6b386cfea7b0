// Joins each signal's emitters to the code that tests it or reads its value, through the net that
// the signal has in the current scope.
part of instant

type ScopeId = index of Instant.scopes

// One visit to a scope. Its nets have consecutive ids, as do the repeats that put off passes in it.
type Scope { outer: ScopeId?, first_net: Size, net_count: Size, first_repeat: Size }

fn Instant.enter_scope(edit self, signals: [SignalId], entry: Entry) -> ScopeId {
  id = ScopeId(@scopes.size)
  @scopes.push(Scope {
    outer: @scope,
    first_net: @nets.size,
    net_count: signals.size,
    first_repeat: @repeats.size,
  })

  for signal in signals { @open_net(signal, entry) }
  @scope = id
  id
}

fn Instant.leave_scope(edit self, id: ScopeId) {
  scope = @scopes[id]
  has_put_off_passes = @repeats.size > scope.first_repeat
  for at in 0..scope.net_count {
    if has_put_off_passes { @watch_net(scope.net(at)) } else { @close_net(scope.net(at)) }
  }

  @scope = scope.outer
}

// Goes back into a scope that has been left, to unfold more of its code. The scopes that it shares
// with the current one still have their nets in place.
fn Instant.return_to(edit self, innermost: ScopeId?) {
  var current = replace(edit @scope, innermost), next = innermost
  while next is some(id) {
    // A scope has a higher id than any that it's within.
    while current is some(left) and left > id { current = @scopes[left].outer }
    if current == id { return }

    scope = @scopes[id]
    for at in 0..scope.net_count {
      // Another visit to the scope would have replaced all of its nets.
      signal = @nets[scope.net(at)].signal
      if @net_of(signal) == scope.net(at) { break }
      @nets_in_scope[signal] = scope.net(at)
    }

    next = scope.outer
  }
}

fn Scope.net(self, at: Size) -> NetId { NetId(@first_net + at) }

fn Instant.net_of(self, signal: SignalId) -> NetId {
  @nets_in_scope.get(signal) else panic("a signal is only used inside its scope")
}

fn Instant.check_initial_values(edit self) {
  for signal in @code.signals {
    if signal is :valued(name, value) and not @rules.fits(name, value) {
      @add_fault(on, :wrong_type(name))
    }
  }
}

// The program can't emit an input, so these nets are closed before it's unfolded. Code that the
// inputs rule out is then never unfolded at all.
fn Instant.receive(edit self, inputs: [Signal<S, V>]) {
  for _, signal in @code.inputs { @open_net(signal, :resume) }
  for input in inputs {
    signal = @code.inputs.get(input.id()) else {
      @add_fault(on, :not_an_input(input.id()))
      continue
    }

    is_flag = @code.signals[signal] is :flag(_)
    match input {
      :flag(_) if is_flag => @emit(signal, on)
      :valued(_, value) if not is_flag => _ = @send(signal, @known(Frozen.of(value)), on)
      else => @add_fault(on, :wrong_type(input.id()))
    }
  }

  for _, signal in @code.inputs { @close_net(@net_of(signal)) }
}

fn Instant.emit(edit self, signal: SignalId, go: Wire) {
  claim @net_in_scope(signal) is some(net)
    and net.counts(go)
    and (net.emitters.has(go) or @forbids(go))

  id = @net_of(signal)
  edit net = @nets[id]

  // This one's stand-in was ruled out, so it will be too, as the circuit settles.
  if not net.stage.is_open { return @forbid(go) }
  earlier = net.triggers()
  net.add_emitter(go, edit @circuit)
  @arrange_reviews(id, earlier)
}

// Returns the wire that goes on once the value has been sent. The signal is present as soon as
// control gets here, even if its value has to wait. The value mustn't be ready unless `go` is on.
fn Instant.send(edit self, signal: SignalId, value: Operand, go: Wire) -> Wire {
  claim @net_in_scope(signal) is some(net)
    and net.counts(go)
    and if net.stage.is_open {
      any sent in net.sent { sent.source == value.source and sent.ready == result }
    }

  @emit(signal, go)
  done = @schedule(value.ready, :check_type(signal, value.source))
  position = @next_position()
  id = @net_of(signal)
  edit net = @nets[id]
  if not net.stage.is_open { return done }
  earlier = net.triggers()
  net.add_sender(Sent { source: value.source, ready: done, position }, edit @circuit)
  spec place = net.sent.size - 1
  @arrange_reviews(id, earlier)

  // Arranging a review leaves it where it was put.
  prove @nets[Int(id)].sent.get(place) is some(sent)
    and sent.source == value.source
    and sent.ready == done
  done
}

fn Instant.presence(edit self, signal: SignalId) -> Wire {
  claim @net_in_scope(signal) is some(net) and net.is_tested_by(result)

  edit net = @nets[@net_of(signal)]
  if net.stage.is_announced { return net.emitted }
  wire = net.awaited_presence else @circuit.loose()
  net.awaited_presence = wire
  wire
}

fn Instant.value(edit self, id: NetId) -> Operand {
  claim result.source == :signal(id)

  edit net = @nets[id]
  if not net.stage.is_open { return Operand { source: :signal(id), ready: net.merged } }
  wire = net.awaited_value else @circuit.loose()
  net.awaited_value = wire
  Operand { source: :signal(id), ready: wire }
}

fn Instant.was_present(self, id: NetId) -> Bool {
  net = @nets[id]
  net.entry == :resume and @memory.signals[net.signal].was_present
}

fn Instant.previous_value(self, id: NetId) -> Frozen<V> {
  net = @nets[id]
  if net.entry == :resume and @memory.signals[net.signal].value is some(value) { return value }
  @code.initial_values.get(net.signal) else panic("a flag's value is never read")
}

fn Instant.remember(self, id: NetId) -> Change<V> {
  net = @nets[id]
  :signal(net.signal, Past { was_present: @is_set(net.emitted), value: @values[Int(id)] })
}

// Every cycle in the circuit goes through a loose wire, so every deadlock has a signal to blame.
fn Instant.paradoxes(self) -> List<Cause<S, A>> {
  deadlocked = @circuit.deadlocked()
  var causes = List<Cause<S, A>>()
  for net in @nets {
    name = @code.signals[net.signal].id()
    if net.awaited_presence is some(wire) and deadlocked.has(wire) {
      causes.push(:presence_paradox(name))
    }

    if net.awaited_value is some(wire) and deadlocked.has(wire) {
      causes.push(:value_paradox(name))
    }
  }

  causes
}

fn Instant.outputs(self) -> List<Signal<S, V>> {
  // The caller is told of just those outputs that had an emitter reached.
  claim result.map(output => output.id())
    == @code.outputs
      .filter(signal => @has_reached_emitter(signal))
      .map(signal => @code.signals[signal].id())

  var outputs = List<Signal<S, V>>()
  for at, signal in @code.outputs {
    invariant outputs.map(output => output.id())
      == @code.outputs[..at]
        .filter(other => @has_reached_emitter(other))
        .map(other => @code.signals[other].id())

    id = @net_of(signal)
    if not @is_set(@nets[id].emitted) { continue }
    outputs.push(match @code.signals[signal] {
      :flag(name) => :flag(name)
      :valued(name, _) => :valued(name, @content(:signal(id)))
    })
  }

  outputs
}
