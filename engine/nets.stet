// A net is a signal in one visit to its scope. It collects the signal's emitters, and moves through
// these stages as it becomes certain that no more of them could make a difference.
//
//   unfolding -> closed                         when its scope is left, with all its code unfolded
//   unfolding -> watched                        when its scope is left, with passes put off in it
//                watched -> closed              once its emitters have all been ruled out
//                watched -> present             once one of them has been reached
//                           present -> closed   once its senders have all sent or been ruled out
//
// A pass that has been put off can only emit what its stand-in might. So once the emitters so far
// are settled, no more can be reached. Any net that's still open is closed as the instant ends.
part of instant

type NetId = index of Instant.nets

// An open net takes more emitters. Once it's announced, `emitted` is the signal's presence, which
// no later emitter could change.
table Stage | is_open: Bool | is_announced: Bool {
  unfolding | true          | false
  watched   | true          | false
  present   | true          | true
  closed    | false         | true
}

// The wire goes on once the value has been sent.
type Sent { source: Source, ready: Wire, position: Position }

type Net {
  signal: SignalId,
  // How the scope was entered. A signal whose scope has just started has no past.
  entry: Entry,
  stage: Stage = :unfolding,
  // On if any of the emitters that have been unfolded so far is reached.
  emitted: Wire = off,
  emitters: ProofOnly<List<Wire>> = proof_only([]),
  sent: List<Sent> = [],
  // On once each of those has been sent or ruled out.
  all_sent: Wire = on,
  // On once the signal has its value. It's set when the net is closed.
  merged: Wire = off,
  // The loose wires for those that tested the signal before it was announced, or read it before it
  // was closed.
  awaited_presence: Wire? = none,
  awaited_value: Wire? = none,
}

fn Instant.open_net(edit self, signal: SignalId, entry: Entry) {
  @nets_in_scope[signal] = NetId(@nets.size)
  @nets.push(Net { signal, entry })
  @values.push(none)
}

fn Net.add_emitter(edit self, go: Wire, edit circuit: Circuit) {
  proved require @stage.is_open and @is_wired(circuit)
  claim @is_wired(circuit) and circuit.narrows(old circuit) and keeps_net(old self, self)

  @emitted = circuit.either(@emitted, go)
  @emitters = proof_only(@emitters + [go])
}

fn Net.add_sender(edit self, sent: Sent, edit circuit: Circuit) {
  proved require @stage.is_open and @is_wired(circuit) and @waits_for_senders(circuit)
  claim @is_wired(circuit) and @waits_for_senders(circuit)
  claim circuit.narrows(old circuit) and keeps_net(old self, self)
  claim @sent == old @sent + [sent]

  @sent.push(sent)
  @all_sent = circuit.both(@all_sent, circuit.decided(sent.ready))
}

fn Instant.watch_net(edit self, id: NetId) {
  require @nets[id].stage == :unfolding

  @nets[id].stage = :watched
  @arrange_reviews(id, earlier: none)
}

// The wires that can move a net on. A new emitter or sender may replace one of them.
type Triggers { emitted: Wire, all_sent: Wire }

fn Net.triggers(self) -> Triggers { Triggers { emitted: @emitted, all_sent: @all_sent } }

// Once its scope has been left, a net is reviewed as each of its triggers is decided. Those that it
// had earlier have their reviews already, so a long repeat doesn't pile up one for every pass.
fn Instant.arrange_reviews(edit self, id: NetId, earlier: Triggers?) {
  if @nets[id].stage == :unfolding { return }
  now = @nets[id].triggers()
  if now.emitted != earlier?.emitted { @remind(@circuit.decided(now.emitted), :review_net(id)) }
  if now.all_sent != earlier?.all_sent and not @nets[id].sent.is_empty() {
    @remind(now.all_sent, :review_net(id))
  }
}

// Moves a net on, if its latest triggers allow it.
fn Instant.review_net(edit self, id: NetId) {
  net = @nets[id]
  if not net.stage.is_open { return }
  if @circuit.is_off(net.emitted) or (not net.sent.is_empty() and @circuit.is_on(net.all_sent)) {
    @close_net(id)
  } else if @circuit.is_on(net.emitted) {
    @nets[id].announce(:present, edit @circuit)
  }
}

fn Instant.close_net(edit self, id: NetId) {
  require @nets[id].stage.is_open
  claim @nets.size == old @nets.size and @nets[Int(id)].stage == :closed

  @nets[id].announce(:closed, edit @circuit)
  if @code.signals[@nets[id].signal] is :valued(_, _) {
    @nets[id].merged = @schedule(@nets[id].all_sent, :merge(id))
  }

  if @nets[id].awaited_value is some(wire) { @circuit.connect(wire, @nets[id].merged) }
}

// Moves to a stage in which the presence is settled, and tells those that were waiting for it.
fn Net.announce(edit self, stage: Stage, edit circuit: Circuit) {
  if not @stage.is_announced and @awaited_presence is some(wire) { circuit.connect(wire, @emitted) }
  @stage = stage
}
