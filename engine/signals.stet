// Joins each signal's emitters to the code that tests it.
part of instant

type NetId = index of Instant.nets

// A signal in one visit to its scope. It's open while more emitters may yet be unfolded.
type Net {
  signal: SignalId,
  // How the scope was entered. A signal whose scope has just started has no past.
  entry: Entry,
  is_open: Bool = true,
  // On if any of the emitters that have been unfolded so far is reached.
  emitted: Wire = off,
  // The loose wire for those that tested the signal while it was open. Closing it connects this.
  awaited_presence: Wire? = none,
}

fn Instant.net_of(self, signal: SignalId) -> NetId {
  @nets_in_scope.get(signal) else panic("a signal is only used inside its scope")
}

fn Instant.open_net(edit self, signal: SignalId, entry: Entry) -> NetId {
  id = NetId(@nets.size)
  @nets.push(Net { signal, entry })
  @nets_in_scope[signal] = id
  id
}

fn Instant.close_net(edit self, id: NetId) {
  edit net = @nets[id]
  net.is_open = false
  if net.awaited_presence is some(wire) { @circuit.connect(wire, net.emitted) }
}

// The program can't emit an input, so these nets are closed before it's unfolded. Code that the
// inputs rule out is then never unfolded at all.
fn Instant.receive(edit self, inputs: [Signal<S, V>]) {
  for _, signal in @code.inputs { _ = @open_net(signal, :resume) }
  for input in inputs {
    match @code.inputs.get(input.id()) {
      some(signal) => @emit(signal, on)
      none => @add_fault(on, :not_an_input(input.id()))
    }
  }

  for _, signal in @code.inputs { @close_net(@net_of(signal)) }
}

fn Instant.emit(edit self, signal: SignalId, go: Wire) {
  edit net = @nets[@net_of(signal)]
  net.emitted = @circuit.either(net.emitted, go)
}

fn Instant.presence(edit self, signal: SignalId) -> Wire {
  edit net = @nets[@net_of(signal)]
  if not net.is_open { return net.emitted }
  wire = net.awaited_presence else @circuit.loose()
  net.awaited_presence = wire
  wire
}

fn Instant.past(self, id: NetId) -> Past {
  net = @nets[id]
  if net.entry == :start { Past {} } else { @memory.signals[net.signal] }
}

fn Instant.remember(self, id: NetId) -> Change<V> {
  net = @nets[id]
  :signal(net.signal, Past { was_present: @is_set(net.emitted) })
}

// Every cycle in the circuit goes through a loose wire, so every deadlock has a signal to blame.
fn Instant.paradoxes(self) -> List<Cause<S, A>> {
  deadlocked = @circuit.deadlocked()
  var causes = List<Cause<S, A>>()
  for net in @nets {
    name = @code.signals[net.signal].id()
    if net.awaited_presence is some(wire) and deadlocked.has(wire) {
      causes.push(:presence_paradox(name))
    }
  }

  causes
}

fn Instant.outputs(self) -> List<Signal<S, V>> {
  @code.outputs
    .filter(signal => @is_set(@nets[@net_of(signal)].emitted))
    .map(signal => @code.signals[signal])
}
