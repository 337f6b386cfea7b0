// A circuit in three-valued logic, which settles without guessing.
//
// A wire starts out unknown, and is decided only when the wires that feed its gate leave no choice.
// It never changes after that. So the circuit settles to the same levels whatever order its gates
// are added or visited in, and each gate is visited at most once for each of its inputs.
part circuit_terms

import graph
import ./listeners { Listeners }

pub type Level = low | unknown | high

// The output of a gate.
pub type Wire = index of Circuit.gates

pub const off = Wire(0)
pub const on = Wire(1)

type Gate =
  | constant(Level)
  | both(Wire, Wire)
  | either(Wire, Wire)
  | opposite(Wire)
  | decided(Wire)
  | loose
  | follows(Wire)
  | question(trigger: Wire)

pub type Circuit {
  gates: List<Gate>,
  levels: List<Level>,
  listeners: Listeners,
  // The gates that have to be looked at again, because one of their inputs has been decided.
  agenda: List<Wire> = [],
}
  claim @levels.size == @gates.size
  claim is_at(@levels, off, :low) and is_at(@levels, on, :high)
  // Nothing is guessed.
  claim every at, gate in @gates { is_justified(@levels[at], gate, @levels) }
  // Nothing is taken back.
  claim every pub method { keeps_decisions(old @levels, @levels) }
  // A wire goes on meaning what it did when it was made.
  claim every pub method { @narrows(old self) }

pub fn Circuit.new() -> Circuit {
  Circuit {
    gates: [:constant(:low), :constant(:high)],
    levels: [:low, :high],
    listeners: Listeners.new(wire_count: 2),
  }
}

pub fn Circuit.level(self, wire: Wire) -> Level { @levels[Int(wire)] }
pub fn Circuit.is_on(self, wire: Wire) -> Bool { @level(wire) == :high }
pub fn Circuit.is_off(self, wire: Wire) -> Bool { @level(wire) == :low }

// The next four add a gate only if their answer isn't one of the wires that are already there.

pub fn Circuit.both(edit self, a: Wire, b: Wire) -> Wire {
  claim @acts_as(result, :both(a, b))

  if @is_off(a) or @is_on(b) { return a }
  if @is_off(b) or @is_on(a) { return b }
  @add(:both(a, b))
}

pub fn Circuit.either(edit self, a: Wire, b: Wire) -> Wire {
  claim @acts_as(result, :either(a, b))

  if @is_on(a) or @is_off(b) { return a }
  if @is_on(b) or @is_off(a) { return b }
  @add(:either(a, b))
}

pub fn Circuit.opposite(edit self, wire: Wire) -> Wire {
  claim @acts_as(result, :opposite(wire))

  match @level(wire) {
    :low => on
    :high => off
    :unknown => @add(:opposite(wire))
  }
}

// Returns a wire that goes on once this one is decided, either way.
pub fn Circuit.decided(edit self, wire: Wire) -> Wire {
  claim @acts_as(result, :decided(wire))

  if @level(wire) == :unknown { @add(:decided(wire)) } else { on }
}

// Returns a wire that stays unknown until it's connected. This is the only way to make a cycle.
pub fn Circuit.loose(edit self) -> Wire {
  claim Int(result) == old @gates.size and @gates == old @gates + [:loose]

  @add(:loose)
}

pub fn Circuit.connect(edit self, wire: Wire, source: Wire) {
  require @gates[wire] is :loose
  claim @acts_as(wire, :follows(source))

  @gates[wire] = :follows(source)
  @listeners.add(wire, source)
  @agenda.push(wire)
}

// Returns a wire that goes off if the trigger does. If the trigger goes on, `next_question` returns
// the wire, and it stays unknown until it's given an answer.
pub fn Circuit.question(edit self, trigger: Wire) -> Wire {
  claim @acts_as(result, :question(trigger))

  wire = @add(:question(trigger))
  if @level(trigger) != :unknown { @agenda.push(wire) }
  wire
}

pub fn Circuit.answer(edit self, question: Wire, is_yes: Bool) {
  require @gates[question] is :question(trigger) and @is_on(trigger)
  require @level(question) == :unknown
  claim @level(question) == if is_yes { :high } else { :low }

  @decide(question, if is_yes { :high } else { :low })
}

// Settles the circuit until a question needs an answer, and returns that question, once. Returns
// none when nothing more can be decided.
pub fn Circuit.next_question(edit self) -> Wire? {
  while @agenda.pop() is some(wire) {
    if @level(wire) != :unknown { continue }
    gate = @gates[wire]
    if gate is :question(trigger) and @is_on(trigger) { return wire }
    level = @output(gate)
    if level != :unknown { @decide(wire, level) }
  }

  none
}

fn Circuit.output(self, gate: Gate) -> Level {
  match gate {
    :constant(level) => level
    :both(a, b) => conjunction(@level(a), @level(b))
    :either(a, b) => negation(conjunction(negation(@level(a)), negation(@level(b))))
    :opposite(a) => negation(@level(a))
    :decided(a) => if @level(a) == :unknown { :unknown } else { :high }
    :loose => :unknown
    :follows(source) => @level(source)
    :question(trigger) => if @is_off(trigger) { :low } else { :unknown }
  }
}

table conjunction(a: Level, b: Level) -> Level {
  :low  | _     => :low
  _     | :low  => :low
  :high | :high => :high
  _     | _     => :unknown
}

table negation(level: Level) -> Level {
  :low     => :high
  :unknown => :unknown
  :high    => :low
}

fn Circuit.decide(edit self, wire: Wire, level: Level) {
  proved require Int(wire) < @levels.size and @levels[Int(wire)] == :unknown
  proved require is_justified(level, @gates[wire], @levels)
  claim keeps_decisions(old @levels, @levels)

  @levels[Int(wire)] = level
  @listeners.wake(wire, edit @agenda)
}

fn Circuit.add(edit self, gate: Gate) -> Wire {
  wire = Wire(@gates.size)
  @gates.push(gate)
  @levels.push(:unknown)
  @listeners.add_wire()
  gate.each_input(input => @listeners.add(wire, input))
  wire
}

fn Gate.each_input(self, visit: fn(Wire)) {
  match self {
    :constant(_) | :loose => {}
    :opposite(a) | :decided(a) | :follows(a) | :question(a) => visit(a)
    :both(a, b) | :either(a, b) => {
      visit(a)
      visit(b)
    }
  }
}

// Returns the unknown wires that are to blame for a circuit that hasn't settled: those on a cycle
// that waits for nothing but itself. Wires that only wait for such a cycle, or for a question that
// got no answer, are left out.
pub fn Circuit.deadlocked(self) -> Set<Wire> {
  var wires = Set<Wire>()
  if not @levels.has(:unknown) { return wires }
  waits = graph.Graph.filled_by(@gates.size, (edit edges, at) => {
    if @levels[at] != :unknown { return }
    @gates[at].each_input(input => if @level(input) == :unknown { edges.add(Int(input)) })
  })

  groups = waits.strongly_connected_components()
  for group in 0..groups.count {
    members = groups.members(group)
    is_deadlock = members.all(member => {
      awaited = waits.successors(member)
      not awaited.is_empty() and awaited.all(other => groups.labels[other] == group)
    })

    if is_deadlock { wires.extend(members.map(member => Wire(member))) }
  }

  wires
}
