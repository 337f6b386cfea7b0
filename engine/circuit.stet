// A circuit in three-valued logic, which settles without guessing.
//
// A wire starts out unknown, and is decided only when the wires that feed its gate leave no choice.
// It never changes after that. So the circuit settles to the same levels whatever order its gates
// are added or visited in, and each gate is visited at most once for each of its inputs.
part circuit_order, circuit_terms

import graph
import ./listeners { Listeners }

pub type Level = low | unknown | high

// The output of a gate.
pub type Wire = index of Circuit.gates

pub const off = Wire(0)
pub const on = Wire(1)

type Gate =
  | constant(Level)
  | both(Wire, Wire)
  | either(Wire, Wire)
  | opposite(Wire)
  | decided(Wire)
  | loose
  | follows(Wire)
  | question(trigger: Wire)

pub type Circuit {
  gates: List<Gate>,
  pub readonly levels: List<Level>,
  listeners: Listeners,
  // The gates that have to be looked at again, because one of their inputs has been decided.
  agenda: List<Wire> = [],
  // The questions that `next_question` has returned.
  pub readonly asked: ProofOnly<List<Wire>> = proof_only([]),
}
  claim @levels.size == @gates.size
  claim is_at(@levels, off, :low) and is_at(@levels, on, :high)
  // Nothing is guessed.
  claim every at, gate in @gates { is_justified(@levels[at], gate, @levels) }
  // Not even round a cycle, where two guesses could justify each other. Given the same answers,
  // whatever it has decided is true of any levels at which it could rest.
  claim every other: List<Level> {
    if @rests_at(other) and @has_answers_of(other) { keeps_decisions(@levels, other) }
  }
  // Nothing is overlooked. A gate listens to its inputs, and is on the agenda if it has work to do.
  claim @gates.size <= 1 << 32
  claim every at, gate in @gates {
    every input: Wire {
      if gate.reads(input) { @listeners.has(Wire(at), input) }
    }
  }
  claim every at, gate in @gates {
    if @levels[at] == :unknown and not is_up_to_date(:unknown, gate, @levels) {
      @agenda.has(Wire(at))
    }
  }
  claim every at, gate in @gates {
    if @levels[at] == :unknown and is_triggered(gate, @levels) {
      @agenda.has(Wire(at)) or @asked.has(Wire(at))
    }
  }
  claim every pub method except [next_question] { @asked == old @asked }
  // Nothing is taken back.
  claim every pub method { keeps_decisions(old @levels, @levels) }
  // A wire goes on meaning what it did when it was made.
  claim every pub method { @narrows(old self) }

pub fn Circuit.new() -> Circuit {
  Circuit {
    gates: [:constant(:low), :constant(:high)],
    levels: [:low, :high],
    listeners: Listeners.new(wire_count: 2),
  }
}

pub fn Circuit.level(self, wire: Wire) -> Level { @levels[Int(wire)] }
pub fn Circuit.is_on(self, wire: Wire) -> Bool { @level(wire) == :high }
pub fn Circuit.is_off(self, wire: Wire) -> Bool { @level(wire) == :low }
pub fn Circuit.is_loose(self, wire: Wire) -> Bool { @gates[wire] is :loose }

// The next four add a gate only if their answer isn't one of the wires that are already there.

pub fn Circuit.both(edit self, a: Wire, b: Wire) -> Wire {
  claim @acts_as(result, :both(a, b))

  if @is_off(a) or @is_on(b) { return a }
  if @is_off(b) or @is_on(a) { return b }
  @add(:both(a, b))
}

pub fn Circuit.either(edit self, a: Wire, b: Wire) -> Wire {
  claim @acts_as(result, :either(a, b))

  if @is_on(a) or @is_off(b) { return a }
  if @is_on(b) or @is_off(a) { return b }
  @add(:either(a, b))
}

pub fn Circuit.opposite(edit self, wire: Wire) -> Wire {
  claim @acts_as(result, :opposite(wire))

  match @level(wire) {
    :low => on
    :high => off
    :unknown => @add(:opposite(wire))
  }
}

// Returns a wire that goes on once this one is decided, either way.
pub fn Circuit.decided(edit self, wire: Wire) -> Wire {
  claim @acts_as(result, :decided(wire))

  if @level(wire) == :unknown { @add(:decided(wire)) } else { on }
}

// Returns a wire that stays unknown until it's connected. This is the only way to make a cycle.
pub fn Circuit.loose(edit self) -> Wire {
  claim Int(result) == old @gates.size and @gates == old @gates + [:loose]

  @add(:loose)
}

pub fn Circuit.connect(edit self, wire: Wire, source: Wire) {
  require @gates[wire] is :loose
  claim @acts_as(wire, :follows(source))

  @gates[wire] = :follows(source)
  @listeners.add(wire, source)
  @agenda.push(wire)
}

// Returns a wire that goes off if the trigger does. If the trigger goes on, `next_question` returns
// the wire, and it stays unknown until it's given an answer.
pub fn Circuit.question(edit self, trigger: Wire) -> Wire {
  claim @acts_as(result, :question(trigger)) and @trigger_of(result) == trigger

  @add(:question(trigger))
}

pub fn Circuit.answer(edit self, question: Wire, is_yes: Bool) {
  require @gates[question] is :question(trigger) and @is_on(trigger)
  require @level(question) == :unknown
  claim @level(question) == if is_yes { :high } else { :low }

  @levels[Int(question)] = if is_yes { :high } else { :low }
  @listeners.wake(question, edit @agenda)
}

// Settles the circuit until a question needs an answer, and returns that question, once. Returns
// none when nothing more can be decided.
pub fn Circuit.next_question(edit self) -> Wire? {
  claim terminates
  claim if result is some(question) {
    @is_waiting(question) and @asked == old @asked + [question]
  } else {
    @is_settled() and @asked == old @asked
  }

  // The circuit's claims don't hold while a gate is off the agenda, so this calls no methods.
  while @agenda.pop() is some(wire) {
    decreases (@levels.count(level => level == :unknown), @agenda.size)

    if @levels[Int(wire)] != :unknown { continue }
    gate = @gates[wire]
    if gate is :question(trigger) and @levels[Int(trigger)] == :high {
      @asked = proof_only(@asked + [wire])
      return wire
    }

    @levels[Int(wire)] = gate.output(@levels)
    if @levels[Int(wire)] != :unknown { @listeners.wake(wire, edit @agenda) }
  }

  none
}

fn Gate.output(self, levels: [Level]) -> Level {
  match self {
    :constant(level) => level
    :both(a, b) => conjunction(levels[Int(a)], levels[Int(b)])
    :either(a, b) => negation(conjunction(negation(levels[Int(a)]), negation(levels[Int(b)])))
    :opposite(a) => negation(levels[Int(a)])
    :decided(a) => if levels[Int(a)] == :unknown { :unknown } else { :high }
    :loose => :unknown
    :follows(source) => levels[Int(source)]
    :question(trigger) => if levels[Int(trigger)] == :low { :low } else { :unknown }
  }
}

table conjunction(a: Level, b: Level) -> Level {
  :low  | _     => :low
  _     | :low  => :low
  :high | :high => :high
  _     | _     => :unknown
}

table negation(level: Level) -> Level {
  :low     => :high
  :unknown => :unknown
  :high    => :low
}

fn Circuit.add(edit self, gate: Gate) -> Wire {
  proved require is_up_to_date(:unknown, gate, @levels) or gate is :question(_)

  wire = Wire(@gates.size)
  if gate is :question(trigger) and @level(trigger) != :unknown { @agenda.push(wire) }
  @gates.push(gate)
  @levels.push(:unknown)
  @listeners.add_wire()
  gate.each_input(input => @listeners.add(wire, input))
  wire
}

fn Gate.each_input(self, visit: fn(Wire)) {
  match self {
    :constant(_) | :loose => {}
    :opposite(a) | :decided(a) | :follows(a) | :question(a) => visit(a)
    :both(a, b) | :either(a, b) => {
      visit(a)
      visit(b)
    }
  }
}

// Returns the unknown wires that are to blame for a circuit that hasn't settled: those on a cycle
// that waits for nothing but itself. Wires that only wait for such a cycle, or for a question that
// got no answer, are left out.
pub fn Circuit.deadlocked(self) -> Set<Wire> {
  var wires = Set<Wire>()
  if not @levels.has(:unknown) { return wires }
  waits = graph.Graph.filled_by(@gates.size, (edit edges, at) => {
    if @levels[at] != :unknown { return }
    @gates[at].each_input(input => if @level(input) == :unknown { edges.add(Int(input)) })
  })

  groups = waits.strongly_connected_components()
  for group in 0..groups.count {
    members = groups.members(group)
    is_deadlock = members.all(member => {
      awaited = waits.successors(member)
      not awaited.is_empty() and awaited.all(other => groups.labels[other] == group)
    })

    if is_deadlock { wires.extend(members.map(member => Wire(member))) }
  }

  wires
}
