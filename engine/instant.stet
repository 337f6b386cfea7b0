// Works out one instant, without changing the machine.
//
// First it unfolds everything that the program might do in this instant into a circuit, with a wire
// for each point that control might reach. Then the circuit settles. A signal's wire goes on when
// any of its emitters is reached, and off when the last of them is ruled out. If wires are left
// unknown, going on would take a guess.
//
// control.stet and races.stet unfold the statements, signals.stet and nets.stet wire up their
// signals, and values.stet works out their values. Work that has to wait for a wire is scheduled by
// jobs.stet. The passes of a `repeat` may be too many to unfold at first, so repeats.stet adds them
// as the circuit settles.
part control, instant_terms, jobs, merge_order, nets, races, repeats, signals, values

import ../lockstep { Cause, Refusal, Rules, Signal }
import ./circuit { Circuit, Level, Wire, is_at, is_known, off, on }
import ./code { AbortNode, Code, NodeId, RaceNode, SignalId, Term, Test, VariableId }
import ./ends { Ends }
import ./merging { merge_of }
import ./memory { Change, Memory, Past }
import ./passes { Passes }
import ./slots { Slot, Slots }

pub data Reaction<S, V: Owned> { outputs: List<Signal<S, V>>, changes: List<Change<V>> }

type Instant<S: Key + Copy + Owned + Shown, V: Copy + Owned, A: Equal + Copy + Owned + Shown> {
  code: read Code<S, V, A>,
  memory: read Memory<V>,
  rules: read Rules<S, V, A>,
  passes: Passes,
  circuit: Circuit = Circuit.new(),
  visits: List<Visit> = [],
  scopes: List<Scope> = [],
  nets: List<Net> = [],
  repeats: List<Repeat> = [],
  // Where the code that's being unfolded is.
  scope: ScopeId? = none,
  position: Position = Position {},
  // The net that each signal stands for in the code that's being unfolded.
  nets_in_scope: Map<SignalId, NetId> = Map(),
  // The value of each net, once it has one. All that read a value share it, since it may be large.
  values: List<Frozen<V>?> = [],
  slots: Slots<V> = Slots.new(),
  // The latest value of each variable that this instant has assigned.
  assigned: Map<VariableId, Frozen<V>> = Map(),
  // The jobs that are waiting for their triggers, by the wires of their questions.
  jobs: Map<Wire, Job<A>> = Map(),
  // Each is the cause of a refusal if its wire goes on.
  faults: List<(Wire, Cause<S, A>)> = [],
  // On if any of those that are reached is an endless loop.
  loops_endlessly: Wire = off,
  chores: List<Chore> = [],
}
  // A signal is only present if one of its emitters is reached, and only absent once all of them
  // have been ruled out. Whatever tests it is told the same.
  claim every net in @nets { net.is_wired(@circuit) }
  // A signal has no value to read until each of its senders has sent one or been ruled out.
  claim every net in @nets { net.waits_for_senders(@circuit) }
  claim @values.size == @nets.size
    and every at, net in @nets { @values[at] is none or net.is_complete(@circuit.levels) }
  claim every question, job in @jobs {
    @circuit.trigger_of(question) is some(trigger) and @may_follow(job, trigger)
  }
  claim every later: List<Level> {
    if @circuit.allows(later) and is_at(later, @loops_endlessly, :high) {
      any fault in @faults { is_at(later, fault.0, :high) }
    }
  }
  // Whatever reads a signal's value gets the same one.
  claim every method { keeps_values(old @values, @values) }
  // An emitter or a test is never forgotten, and a closed net gets no more emitters.
  claim every method {
    keeps_nets(old @nets, @nets) and @circuit.narrows(old @circuit)
  }
  claim every method except [settle, advance, answer_questions] {
    @circuit.asked == old @circuit.asked
  }
  // Nor is a job that was refused, or a pass that's waiting for its turn.
  claim every method {
    if (old self).has_refused_job() { @has_refused_job() }
  }
  claim every method except [settle, advance, take_turn] {
    every question: Wire {
      if (old @passes).is_holding(question) { @passes.is_holding(question) }
    }
  }

// An addition to the circuit, which waits until the circuit has settled as far as it can without
// it.
type Chore = continue_repeat(RepeatId) | rule_out(promise: Wire) | review_net(NetId)

pub fn react<S: Key + Copy + Owned + Shown, V: Copy + Owned, A: Equal + Copy + Owned + Shown>(
  code: Code<S, V, A>,
  memory: Memory<V>,
  inputs: [Signal<S, V>],
  rules: Rules<S, V, A>,
  pass_limit: Size,
) -> Reaction<S, V> fails Refusal<S, A> {
  passes = Passes.new(pass_limit, code.repeat_count)
  var instant = Instant<S, V, A> { code, memory, rules, passes }
  if memory.phase == :unstarted { instant.check_initial_values() }
  instant.receive(inputs)
  instant.refuse_for(instant.reached_faults())

  ends = instant.unfold_program()
  instant.settle()

  // Which passes got to start depends on the order of the branches, and so do the faults they met.
  if instant.passes.are_too_many { fail Refusal { causes: [:too_many_passes] } }
  instant.refuse_for(instant.reached_faults() + instant.paradoxes())
  instant.reaction(ends)
}

fn Instant.unfold_program(edit self) -> Ends {
  scope = @enter_scope(@code.outputs, :resume)
  ends = match @memory.phase {
    :unstarted => @run(@code.root(), :start, on)
    :paused => @run(@code.root(), :resume, on)
    :finished => Ends { finished: on }
  }

  @leave_scope(scope)
  ends
}

fn Instant.settle(edit self) {
  proved require @circuit.asked.is_empty()

  // It goes as far as it can. A job that's due is only left without an answer in a step that's
  // refused.
  claim @circuit.is_settled()
  claim if not @has_reached_fault() and not @passes.are_too_many {
    every wire: Wire { not @circuit.is_waiting(wire) }
  }

  // Every test of a signal now has the same answer, and has one if the signal's emitters give one.
  claim every net in @nets {
    every wire: Wire {
      if net.is_tested_by(wire) { shows_any(@circuit.levels, wire, net.emitters) }
    }
  }

  @advance()
  @connect_loose_wires()
  @advance()
  if @nets.any(net => net.stage.is_open) {
    panic("nothing is unfolded once the wires are connected")
  }

  prove @circuit.allows(@circuit.levels)
  prove every wire: Wire {
    if @circuit.is_waiting(wire) { @has_dealt_with(wire) }
  }
}

fn Instant.advance(edit self) {
  proved require @has_dealt_with_all()
  claim @has_dealt_with_all() and @circuit.is_settled()

  // A repeat is only left waiting for its turn if there are too many passes, or an endless loop.
  claim if @passes.are_any_held() {
    @passes.are_too_many or is_at(@circuit.levels, @loops_endlessly, :high)
  }

  loop {
    @answer_questions()
    if @chores.pop() is some(chore) {
      @do_chore(chore)
    } else if @needs_turn() {
      @take_turn()
    } else {
      return
    }
  }
}

fn Instant.needs_turn(self) -> Bool {
  @passes.are_any_held() and not @passes.are_too_many and not @circuit.is_on(@loops_endlessly)
}

fn Instant.take_turn(edit self) {
  proved require @has_dealt_with_all()
  claim @has_dealt_with_all()

  for pass in @passes.next_turn() { @answer(pass.question, :start_pass(pass.repeat)) }
}

fn Instant.do_chore(edit self, chore: Chore) {
  match chore {
    :continue_repeat(id) => @continue_repeat(id)
    :rule_out(promise) => if @circuit.is_loose(promise) { @circuit.connect(promise, off) }
    :review_net(id) => @review_net(id)
  }
}

// No more passes can start by now. This decides nothing, but shows what each stuck wire waits for.
fn Instant.connect_loose_wires(edit self) {
  for at in 0..@repeats.size {
    if not @repeats[at].is_joined { @join_passes(RepeatId(at)) }
  }

  for at in 0..@nets.size {
    if @nets[at].stage.is_open { @close_net(NetId(at)) }
  }
}

// Reads a wire once the circuit has settled with nothing to refuse.
fn Instant.is_set(self, wire: Wire) -> Bool {
  match @circuit.level(wire) {
    :high => true
    :low => false
    :unknown => panic("a wire is only left unknown by a paradox or a fault")
  }
}

fn Instant.add_fault(edit self, wire: Wire, take cause: Cause<S, A>) {
  if not @circuit.is_off(wire) { @faults.push((wire, cause)) }
}

fn Instant.add_endless_loop(edit self, wire: Wire, name: Str) {
  if @circuit.is_off(wire) { return }
  @faults.push((wire, :instant_loop(name)))
  @loops_endlessly = @circuit.either(@loops_endlessly, wire)
}

fn Instant.reached_faults(self) -> List<Cause<S, A>> {
  claim result.is_empty() == not @has_reached_fault()

  @faults.filter(((wire, _)) => @circuit.is_on(wire)).map(((_, cause)) => cause)
}

fn Instant.refuse_for(self, causes: [Cause<S, A>]) fails Refusal<S, A> {
  claim succeeds == causes.is_empty()

  if causes.is_empty() { return }

  // Different causes can have the same message, and an action can't be a key. So each group is
  // searched, and only those of actions that print alike can be long.
  var groups = Map<(Text, S?), List<Cause<S, A>>>()
  for cause in causes {
    groups.get_or_insert(("{cause}", signal_of(cause)), []).push_unique(cause)
  }

  var entries = groups.entry_list()
  entries.sort_by(entry => entry.key.0[..])
  fail Refusal { causes: entries.flat_map(entry => entry.value) }
}

fn signal_of<S: Copy + Owned, A>(cause: Cause<S, A>) -> S? {
  match cause {
    :presence_paradox(signal) | :value_paradox(signal) | :not_an_input(signal) => signal
    :wrong_type(signal) | :collision(signal) => signal
    :instant_loop(_) | :action_refused(_) | :tie_on_variable(_) | :too_many_passes => none
  }
}

fn Instant.reaction(self, ends: Ends) -> Reaction<S, V> {
  // A step only succeeds if it has reached no fault, and has left no work undone.
  proved require not @has_reached_fault(), not @passes.are_too_many, @circuit.is_settled()
  proved require every wire: Wire { not @circuit.is_waiting(wire) }

  Reaction { outputs: @outputs(), changes: @changes(ends) }
}

fn Instant.changes(self, ends: Ends) -> List<Change<V>> {
  var changes: List<Change<V>> = [:phase(if @is_set(ends.finished) { :finished } else { :paused })]
  for _, input in @code.inputs { changes.push(@remember(@net_of(input))) }
  for output in @code.outputs { changes.push(@remember(@net_of(output))) }
  for variable, value in @assigned { changes.push(:variable(variable, value)) }
  if not @visits.is_empty() { @keep_paused(0, none, edit changes) }
  changes
}

// Adds the changes for a visit, if it ends the instant paused. One that doesn't is skipped along
// with all that's inside it, which is how an abort or an exit discards its body.
fn Instant.keep_paused(self, at: Size, parent: NodeId?, edit changes: List<Change<V>>) {
  visit = @visits[at]
  if visit.stands_in_for is some(id) and @repeats[id].latest.visit is some(latest) {
    @keep_paused(latest, parent, edit changes)
  }

  if not @is_set(visit.paused) { return }
  changes.push(:paused(visit.node, parent))
  if visit.pass_number is some(count) and parent is some(repeat) {
    changes.push(:passes_started(repeat, count))
  }

  if visit.scope is some(id) {
    for net in 0..@scopes[id].net_count { changes.push(@remember(@scopes[id].net(net))) }
  }

  var inner = at + 1
  while inner < visit.end {
    @keep_paused(inner, visit.node, edit changes)
    inner = @visits[inner].end
  }
}
