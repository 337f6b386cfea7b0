// Joins each signal's emitters to the code that tests it or reads its value.
part of instant

type NetId = index of Instant.nets
type ScopeId = index of Instant.scopes

// One visit to a scope. Its nets have consecutive ids, as do the repeats that put off passes in it.
type Scope { outer: ScopeId?, first_net: Size, net_count: Size, first_repeat: Size }

// The wire goes on once the value has been sent.
type Sent { source: Source, ready: Wire, position: Position }

// A signal in one visit to its scope. It's open while more emitters may yet be unfolded.
type Net {
  signal: SignalId,
  // How the scope was entered. A signal whose scope has just started has no past.
  entry: Entry,
  is_open: Bool = true,
  // Whether it was left open after its scope had been unfolded, for passes that were put off.
  is_watched: Bool = false,
  // On if any of the emitters that have been unfolded so far is reached.
  emitted: Wire = off,
  emitters: ProofOnly<List<Wire>> = proof_only([]),
  // Whether `emitted` is the signal's presence, which no later emitter could change.
  is_announced: Bool = false,
  sent: List<Sent> = [],
  // On once each of those has been sent or ruled out.
  all_sent: Wire = on,
  // On once the signal has its value. It's set when the net is closed.
  merged: Wire = off,
  // The loose wires for those that tested the signal before it was announced, or read it before it
  // was closed.
  awaited_presence: Wire? = none,
  awaited_value: Wire? = none,
}

fn Instant.enter_scope(edit self, signals: [SignalId], entry: Entry) -> ScopeId {
  id = ScopeId(@scopes.size)
  @scopes.push(Scope {
    outer: @scope,
    first_net: @nets.size,
    net_count: signals.size,
    first_repeat: @repeats.size,
  })

  for signal in signals { @open_net(signal, entry) }
  @scope = id
  id
}

fn Instant.leave_scope(edit self, id: ScopeId) {
  scope = @scopes[id]
  is_complete = @repeats.size == scope.first_repeat
  for at in 0..scope.net_count {
    if is_complete { @close_net(scope.net(at)) } else { @watch_net(scope.net(at)) }
  }

  @scope = scope.outer
}

// Goes back into a scope that has been left, to unfold more of its code. The scopes that it shares
// with the current one still have their nets in place.
fn Instant.return_to(edit self, innermost: ScopeId?) {
  var current = replace(edit @scope, innermost), next = innermost
  while next is some(id) {
    // A scope has a higher id than any that it's within.
    while current is some(left) and left > id { current = @scopes[left].outer }
    if current == id { return }

    scope = @scopes[id]
    for at in 0..scope.net_count {
      // Another visit to the scope would have replaced all of its nets.
      signal = @nets[scope.net(at)].signal
      if @net_of(signal) == scope.net(at) { break }
      @nets_in_scope[signal] = scope.net(at)
    }

    next = scope.outer
  }
}

fn Scope.net(self, at: Size) -> NetId { NetId(@first_net + at) }

fn Instant.net_of(self, signal: SignalId) -> NetId {
  @nets_in_scope.get(signal) else panic("a signal is only used inside its scope")
}

fn Instant.open_net(edit self, signal: SignalId, entry: Entry) {
  @nets_in_scope[signal] = NetId(@nets.size)
  @nets.push(Net { signal, entry })
  @values.push(none)
}

fn Net.announce(edit self, edit circuit: Circuit) {
  if not @is_announced and @awaited_presence is some(wire) { circuit.connect(wire, @emitted) }
  @is_announced = true
}

fn Instant.close_net(edit self, id: NetId) {
  require @nets[id].is_open
  claim @nets.size == old @nets.size and not @nets[Int(id)].is_open

  @nets[id].is_open = false
  @nets[id].announce(edit @circuit)
  if @code.signals[@nets[id].signal] is :valued(_, _) {
    @nets[id].merged = @schedule(@nets[id].all_sent, :merge(id))
  }

  if @nets[id].awaited_value is some(wire) { @circuit.connect(wire, @nets[id].merged) }
}

fn Instant.watch_net(edit self, id: NetId) {
  require @nets[id].is_open

  @nets[id].is_watched = true
  @remind(@circuit.decided(@nets[id].emitted), :review_net(id))
  if not @nets[id].sent.is_empty() { @remind(@nets[id].all_sent, :review_net(id)) }
}

// A pass that has been put off can only emit what its stand-in might. So once the emitters so far
// are settled, no more can be reached.
fn Instant.review_net(edit self, id: NetId) {
  net = @nets[id]
  if not net.is_open { return }
  if @circuit.is_off(net.emitted) or (not net.sent.is_empty() and @circuit.is_on(net.all_sent)) {
    @close_net(id)
  } else if @circuit.is_on(net.emitted) {
    @nets[id].announce(edit @circuit)
  }
}

fn Instant.check_initial_values(edit self) {
  for signal in @code.signals {
    if signal is :valued(name, value) and not @rules.fits(name, value) {
      @add_fault(on, :wrong_type(name))
    }
  }
}

// The program can't emit an input, so these nets are closed before it's unfolded. Code that the
// inputs rule out is then never unfolded at all.
fn Instant.receive(edit self, inputs: [Signal<S, V>]) {
  for _, signal in @code.inputs { @open_net(signal, :resume) }
  for input in inputs {
    signal = @code.inputs.get(input.id()) else {
      @add_fault(on, :not_an_input(input.id()))
      continue
    }

    is_flag = @code.signals[signal] is :flag(_)
    match input {
      :flag(_) if is_flag => @emit(signal, on)
      :valued(_, value) if not is_flag => _ = @send(signal, @known(Frozen.of(value)), on)
      else => @add_fault(on, :wrong_type(input.id()))
    }
  }

  for _, signal in @code.inputs { @close_net(@net_of(signal)) }
}

fn Instant.emit(edit self, signal: SignalId, go: Wire) {
  claim @net_in_scope(signal) is some(net)
    and net.counts(go)
    and (net.emitters.has(go) or @forbids(go))

  id = @net_of(signal)
  edit net = @nets[id]

  // This one's stand-in was ruled out, so it will be too, as the circuit settles.
  if not net.is_open { return @forbid(go) }
  was_present = @circuit.is_on(net.emitted)
  net.add_emitter(go, edit @circuit)
  if net.is_watched and not was_present { @remind(@circuit.decided(net.emitted), :review_net(id)) }
}

fn Net.add_emitter(edit self, go: Wire, edit circuit: Circuit) {
  proved require @is_open and @is_wired(circuit)
  claim @is_wired(circuit) and circuit.narrows(old circuit) and keeps_net(old self, self)

  @emitted = circuit.either(@emitted, go)
  @emitters = proof_only(@emitters + [go])
}

// Returns the wire that goes on once the value has been sent. The signal is present as soon as
// control gets here, even if its value has to wait. The value mustn't be ready unless `go` is on.
fn Instant.send(edit self, signal: SignalId, value: Operand, go: Wire) -> Wire {
  claim @net_in_scope(signal) is some(net)
    and net.counts(go)
    and if net.is_open {
      any sent in net.sent { sent.source == value.source and sent.ready == result }
    }

  @emit(signal, go)
  done = @schedule(value.ready, :check_type(signal, value.source))
  position = @next_position()
  id = @net_of(signal)
  edit net = @nets[id]
  if not net.is_open { return done }
  net.add_sender(Sent { source: value.source, ready: done, position }, edit @circuit)
  spec place = net.sent.size - 1
  if net.is_watched and not @circuit.is_on(done) { @remind(net.all_sent, :review_net(id)) }

  // The reminder leaves it where it was put.
  prove @nets[Int(id)].sent.get(place) is some(sent)
    and sent.source == value.source
    and sent.ready == done
  done
}

fn Net.add_sender(edit self, sent: Sent, edit circuit: Circuit) {
  proved require @is_open and @is_wired(circuit) and @waits_for_senders(circuit)
  claim @is_wired(circuit) and @waits_for_senders(circuit)
  claim circuit.narrows(old circuit) and keeps_net(old self, self)
  claim @sent == old @sent + [sent]

  @sent.push(sent)
  @all_sent = circuit.both(@all_sent, circuit.decided(sent.ready))
}

fn Instant.presence(edit self, signal: SignalId) -> Wire {
  claim @net_in_scope(signal) is some(net) and net.is_tested_by(result)

  edit net = @nets[@net_of(signal)]
  if net.is_announced { return net.emitted }
  wire = net.awaited_presence else @circuit.loose()
  net.awaited_presence = wire
  wire
}

fn Instant.value(edit self, id: NetId) -> Operand {
  claim result.source == :signal(id)

  edit net = @nets[id]
  if not net.is_open { return Operand { source: :signal(id), ready: net.merged } }
  wire = net.awaited_value else @circuit.loose()
  net.awaited_value = wire
  Operand { source: :signal(id), ready: wire }
}

fn Instant.was_present(self, id: NetId) -> Bool {
  net = @nets[id]
  net.entry == :resume and @memory.signals[net.signal].was_present
}

fn Instant.previous_value(self, id: NetId) -> Frozen<V> {
  net = @nets[id]
  if net.entry == :resume and @memory.signals[net.signal].value is some(value) { return value }
  @code.initial_values.get(net.signal) else panic("a flag's value is never read")
}

fn Instant.remember(self, id: NetId) -> Change<V> {
  net = @nets[id]
  :signal(net.signal, Past { was_present: @is_set(net.emitted), value: @values[Int(id)] })
}

// Every cycle in the circuit goes through a loose wire, so every deadlock has a signal to blame.
fn Instant.paradoxes(self) -> List<Cause<S, A>> {
  deadlocked = @circuit.deadlocked()
  var causes = List<Cause<S, A>>()
  for net in @nets {
    name = @code.signals[net.signal].id()
    if net.awaited_presence is some(wire) and deadlocked.has(wire) {
      causes.push(:presence_paradox(name))
    }

    if net.awaited_value is some(wire) and deadlocked.has(wire) {
      causes.push(:value_paradox(name))
    }
  }

  causes
}

fn Instant.outputs(self) -> List<Signal<S, V>> {
  // The caller is told of just those outputs that had an emitter reached.
  claim result.map(output => output.id())
    == @code.outputs
      .filter(signal => @has_reached_emitter(signal))
      .map(signal => @code.signals[signal].id())

  var outputs = List<Signal<S, V>>()
  for at, signal in @code.outputs {
    invariant outputs.map(output => output.id())
      == @code.outputs[..at]
        .filter(other => @has_reached_emitter(other))
        .map(other => @code.signals[other].id())

    id = @net_of(signal)
    if not @is_set(@nets[id].emitted) { continue }
    outputs.push(match @code.signals[signal] {
      :flag(name) => :flag(name)
      :valued(name, _) => :valued(name, @content(:signal(id)))
    })
  }

  outputs
}
