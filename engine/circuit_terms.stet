// The terms that claims about a circuit are written in. None of this is compiled.
//
// A wire is usually made long before it's decided. So a claim about it covers every `later` list of
// levels that the circuit allows, however many gates are added in the meantime.
part of circuit

pub spec fn is_at(levels: [Level], wire: Wire, level: Level) -> Bool {
  Int(wire) < levels.size and levels[Int(wire)] == level
}

pub spec fn is_known(levels: [Level], wire: Wire) -> Bool {
  is_at(levels, wire, :high) or is_at(levels, wire, :low)
}

// Whether a gate's inputs leave it no choice but to go on, or to go off.
spec fn is_forced(gate: Gate, level: Level, levels: [Level]) -> Bool {
  if level == :unknown { return false }
  is_high = level == :high
  match gate {
    :constant(fixed) => level == fixed
    :both(a, b) => if is_high {
      is_at(levels, a, :high) and is_at(levels, b, :high)
    } else {
      is_at(levels, a, :low) or is_at(levels, b, :low)
    }
    :either(a, b) => if is_high {
      is_at(levels, a, :high) or is_at(levels, b, :high)
    } else {
      is_at(levels, a, :low) and is_at(levels, b, :low)
    }
    :opposite(a) => is_at(levels, a, if is_high { :low } else { :high })
    :decided(a) => is_high and is_known(levels, a)
    :loose => false
    :follows(source) => is_at(levels, source, level)
    :question(trigger) => not is_high and is_at(levels, trigger, :low)
  }
}

// Such a gate may have either answer.
spec fn is_triggered(gate: Gate, levels: [Level]) -> Bool {
  gate is :question(trigger) and is_at(levels, trigger, :high)
}

// Whether a gate's inputs account for its level, if it has one.
spec fn is_justified(level: Level, gate: Gate, levels: [Level]) -> Bool {
  level == :unknown or is_forced(gate, level, levels) or is_triggered(gate, levels)
}

// Whether a gate has the level that its inputs force, if they force one.
spec fn is_up_to_date(level: Level, gate: Gate, levels: [Level]) -> Bool {
  (level == :high or not is_forced(gate, :high, levels))
    and (level == :low or not is_forced(gate, :low, levels))
}

spec fn keeps_decisions(before: [Level], after: [Level]) -> Bool {
  after.size >= before.size
    and every at, level in before { level == :unknown or after[at] == level }
}

// Whether the circuit could come to have these levels. A loose wire could be connected to anything.
pub spec fn Circuit.allows(self, later: [Level]) -> Bool {
  keeps_decisions(@levels, later)
    and every at, gate in @gates { gate is :loose or is_justified(later[at], gate, later) }
}

// Whether these levels would leave no gate with anything to do.
pub spec fn Circuit.rests_at(self, later: [Level]) -> Bool {
  later.size >= @gates.size and every at, gate in @gates { is_up_to_date(later[at], gate, later) }
}

// Whether other levels agree with each answer that the circuit has been given.
spec fn Circuit.has_answers_of(self, other: [Level]) -> Bool {
  every at, gate in @gates {
    if is_triggered(gate, @levels) and @levels[at] != :unknown {
      at < other.size and other[at] == @levels[at]
    }
  }
}

// Whether all that was claimed about an earlier circuit's later levels is true of this one's.
pub spec fn Circuit.narrows(self, earlier: Circuit) -> Bool {
  (every wire: Wire {
    earlier.trigger_of(wire) is none or @trigger_of(wire) == earlier.trigger_of(wire)
  })
    and (every later: List<Level> {
      if @allows(later) { earlier.allows(later) }
    })
    and every later: List<Level> {
      if @rests_at(later) { earlier.rests_at(later) }
    }
}

// Whether a wire is as good as this gate's. It's never decided unless the gate's inputs force it,
// and whenever they do, it has been by the time that the circuit rests.
spec fn Circuit.acts_as(self, wire: Wire, gate: Gate) -> Bool {
  every later: List<Level> {
    if @allows(later) {
      Int(wire) < later.size
        and is_justified(later[Int(wire)], gate, later)
        and (not @rests_at(later) or is_up_to_date(later[Int(wire)], gate, later))
    }
  }
}

spec fn Gate.reads(self, wire: Wire) -> Bool {
  match self {
    :constant(_) | :loose => false
    :opposite(a) | :decided(a) | :follows(a) | :question(a) => wire == a
    :both(a, b) | :either(a, b) => wire == a or wire == b
  }
}

pub spec fn Circuit.trigger_of(self, wire: Wire) -> Wire? {
  if @gates.get(Int(wire)) is some(:question(trigger)) { trigger } else { none }
}

// Whether a wire is a question whose trigger is on, and that has no answer.
pub spec fn Circuit.is_waiting(self, wire: Wire) -> Bool {
  is_at(@levels, wire, :unknown)
    and @trigger_of(wire) is some(trigger)
    and is_at(@levels, trigger, :high)
}

// Whether it has gone as far as it can without another answer.
pub spec fn Circuit.is_settled(self) -> Bool {
  @rests_at(@levels) and every wire: Wire {
    if @is_waiting(wire) { @asked.has(wire) }
  }
}
