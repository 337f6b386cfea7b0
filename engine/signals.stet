// Joins each signal's emitters to the code that tests it or reads its value.
part of instant

type NetId = index of Instant.nets

// A signal in one visit to its scope. It's open while more emitters may yet be unfolded.
type Net {
  signal: SignalId,
  // How the scope was entered. A signal whose scope has just started has no past.
  entry: Entry,
  is_open: Bool = true,
  // On if any of the emitters that have been unfolded so far is reached.
  emitted: Wire = off,
  emitters: ProofOnly<List<Wire>> = proof_only([]),
  sent: List<Operand> = [],
  // On once the signal has its value. It's set when the net is closed.
  merged: Wire = off,
  // The loose wires for those that tested or read the signal while it was open. Closing it connects
  // them.
  awaited_presence: Wire? = none,
  awaited_value: Wire? = none,
}

fn Instant.net_of(self, signal: SignalId) -> NetId {
  @nets_in_scope.get(signal) else panic("a signal is only used inside its scope")
}

fn Instant.open_net(edit self, signal: SignalId, entry: Entry) -> NetId {
  id = NetId(@nets.size)
  @nets.push(Net { signal, entry })
  @values.push(none)
  @nets_in_scope[signal] = id
  id
}

fn Instant.close_net(edit self, id: NetId) {
  require @nets[id].is_open

  if @nets[id].awaited_presence is some(wire) { @circuit.connect(wire, @nets[id].emitted) }
  @nets[id].is_open = false
  if @code.signals[@nets[id].signal] is :valued(_, _) {
    var all_settled = on
    for at, operand in @nets[id].sent {
      invariant @circuit.narrows(old @circuit)
      invariant every net in @nets { net.is_wired(@circuit) }
      invariant every later: List<Level> {
        if @circuit.allows(later) and is_at(later, all_settled, :high) {
          every earlier in 0..at { is_known(later, @nets[Int(id)].sent[earlier].ready) }
        }
      }

      all_settled = @circuit.both(all_settled, @circuit.decided(operand.ready))
    }

    @nets[id].merged = @schedule(all_settled, :merge(id))
  }

  if @nets[id].awaited_value is some(wire) { @circuit.connect(wire, @nets[id].merged) }
}

// The program can't emit an input, so these nets are closed before it's unfolded. Code that the
// inputs rule out is then never unfolded at all.
fn Instant.receive(edit self, inputs: [Signal<S, V>]) {
  for _, signal in @code.inputs { _ = @open_net(signal, :resume) }
  for input in inputs {
    signal = @code.inputs.get(input.id()) else {
      @add_fault(on, :not_an_input(input.id()))
      continue
    }

    is_flag = @code.signals[signal] is :flag(_)
    match input {
      :flag(_) if is_flag => @emit(signal, on)
      :valued(_, value) if not is_flag => _ = @send(signal, @known(Frozen.of(value)), on)
      else => @add_fault(on, :wrong_type(input.id()))
    }
  }

  for _, signal in @code.inputs { @close_net(@net_of(signal)) }
}

fn Instant.emit(edit self, signal: SignalId, go: Wire) {
  claim @net_in_scope(signal) is some(net) and net.emitters.has(go)

  edit net = @nets[@net_of(signal)]
  if not net.is_open { panic("a signal is only emitted while its net is open") }
  net.emitted = @circuit.either(net.emitted, go)
  net.emitters = proof_only(net.emitters + [go])
}

// Returns the wire that goes on once the value has been sent. The signal is present as soon as
// control gets here, even if its value has to wait. The value mustn't be ready unless `go` is on.
fn Instant.send(edit self, signal: SignalId, value: Operand, go: Wire) -> Wire {
  claim @net_in_scope(signal) is some(net)
    and net.sent.has(Operand { source: value.source, ready: result })

  @emit(signal, go)
  done = @schedule(value.ready, :check_type(signal, value.source))
  @nets[@net_of(signal)].sent.push(Operand { source: value.source, ready: done })
  done
}

fn Instant.presence(edit self, signal: SignalId) -> Wire {
  claim @net_in_scope(signal) is some(net) and net.is_tested_by(result)

  edit net = @nets[@net_of(signal)]
  if not net.is_open { return net.emitted }
  wire = net.awaited_presence else @circuit.loose()
  net.awaited_presence = wire
  wire
}

fn Instant.value(edit self, id: NetId) -> Operand {
  claim result.source == :signal(id)

  edit net = @nets[id]
  if not net.is_open { return Operand { source: :signal(id), ready: net.merged } }
  wire = net.awaited_value else @circuit.loose()
  net.awaited_value = wire
  Operand { source: :signal(id), ready: wire }
}

fn Instant.was_present(self, id: NetId) -> Bool {
  net = @nets[id]
  net.entry == :resume and @memory.signals[net.signal].was_present
}

fn Instant.previous_value(self, id: NetId) -> Frozen<V> {
  net = @nets[id]
  if net.entry == :resume and @memory.signals[net.signal].value is some(value) { return value }
  @code.initial_values.get(net.signal) else panic("a flag's value is never read")
}

fn Instant.remember(self, id: NetId) -> Change<V> {
  net = @nets[id]
  :signal(net.signal, Past { was_present: @is_set(net.emitted), value: @values[Int(id)] })
}

// Every cycle in the circuit goes through a loose wire, so every deadlock has a signal to blame.
fn Instant.paradoxes(self) -> List<Cause<S, A>> {
  deadlocked = @circuit.deadlocked()
  var causes = List<Cause<S, A>>()
  for net in @nets {
    name = @code.signals[net.signal].id()
    if net.awaited_presence is some(wire) and deadlocked.has(wire) {
      causes.push(:presence_paradox(name))
    }

    if net.awaited_value is some(wire) and deadlocked.has(wire) {
      causes.push(:value_paradox(name))
    }
  }

  causes
}

fn Instant.outputs(self) -> List<Signal<S, V>> {
  // The caller is told of just those outputs that had an emitter reached.
  claim result.map(output => output.id())
    == @code.outputs
      .filter(signal => @has_reached_emitter(signal))
      .map(signal => @code.signals[signal].id())

  var outputs = List<Signal<S, V>>()
  for at, signal in @code.outputs {
    invariant outputs.map(output => output.id())
      == @code.outputs[..at]
        .filter(other => @has_reached_emitter(other))
        .map(other => @code.signals[other].id())

    id = @net_of(signal)
    if not @is_set(@nets[id].emitted) { continue }
    outputs.push(match @code.signals[signal] {
      :flag(name) => :flag(name)
      :valued(name, _) => :valued(name, @content(:signal(id)))
    })
  }

  outputs
}
