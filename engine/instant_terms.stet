// The terms that claims about an instant are written in. None of this is compiled.
part of instant

// Whether a wire is only on if one of the sources is, and only off if they all are.
spec fn never_misleads(levels: [Level], wire: Wire, sources: [Wire]) -> Bool {
  (not is_at(levels, wire, :high) or any source in sources { is_at(levels, source, :high) })
    and (not is_at(levels, wire, :low) or every source in sources { is_at(levels, source, :low) })
}

// Whether a wire is on exactly when one of the sources is, and off exactly when they all are. The
// order of the sources makes no difference to that.
spec fn shows_any(levels: [Level], wire: Wire, sources: [Wire]) -> Bool {
  is_at(levels, wire, :high) == (any source in sources { is_at(levels, source, :high) })
    and is_at(levels, wire, :low) == (every source in sources { is_at(levels, source, :low) })
}

spec fn acts_as_any(circuit: Circuit, wire: Wire, sources: [Wire]) -> Bool {
  (every later: List<Level> {
    if circuit.allows(later) { never_misleads(later, wire, sources) }
  })
    and every later: List<Level> {
      if circuit.allows(later) and circuit.rests_at(later) { shows_any(later, wire, sources) }
    }
}

// A net's loose wire is connected when it's announced, which waits until it's closed or present.
spec fn Net.is_wired(self, circuit: Circuit) -> Bool {
  acts_as_any(circuit, @emitted, @emitters)
    and (@stage != :present or is_at(circuit.levels, @emitted, :high))
    and if @stage.is_announced and @awaited_presence is some(wire) {
      acts_as_any(circuit, wire, @emitters)
    }
}

spec fn Net.waits_for_senders(self, circuit: Circuit) -> Bool {
  every later: List<Level> {
    if circuit.allows(later) and is_at(later, @all_sent, :high) {
      every sent in @sent { is_known(later, sent.ready) }
    }
  }
}

// An emitter that's unfolded after its net has been closed panics if it's reached.
spec fn Net.counts(self, emitter: Wire) -> Bool { @emitters.has(emitter) or not @stage.is_open }

// Whether a wire is off, or has a job that panics if it goes on.
spec fn Instant.forbids(self, wire: Wire) -> Bool {
  is_at(@circuit.levels, wire, :low)
    or any question, job in @jobs { job is :forbidden and @circuit.trigger_of(question) == wire }
}

spec fn Net.is_tested_by(self, wire: Wire) -> Bool {
  @awaited_presence == wire or (@stage.is_announced and @emitted == wire)
}

spec fn keeps_nets(before: [Net], after: [Net]) -> Bool {
  after.size >= before.size and every at, net in before { keeps_net(net, after[at]) }
}

spec fn keeps_net(before: Net, after: Net) -> Bool {
  if not before.stage.is_open { return identical(after, before) }
  after.signal == before.signal
    and (not before.stage.is_announced
      or (after.stage.is_announced and after.emitted == before.emitted))
    and before.emitters.is_prefix_of(after.emitters)
    and before.sent.is_prefix_of(after.sent)
    and (before.awaited_presence is none or after.awaited_presence == before.awaited_presence)
}

spec fn Instant.net_in_scope(self, signal: SignalId) -> Net? {
  @nets.get(Int(try @nets_in_scope.get(signal)))
}

spec fn Instant.has_reached_emitter(self, signal: SignalId) -> Bool {
  @net_in_scope(signal) is some(net)
    and any wire in net.emitters { is_at(@circuit.levels, wire, :high) }
}

spec fn Net.is_complete(self, levels: [Level]) -> Bool {
  not @stage.is_open and every operand in @sent { is_known(levels, operand.ready) }
}

spec fn keeps_values<V>(before: [V?], after: [V?]) -> Bool {
  after.size >= before.size
    and every at, value in before { value is none or identical(after[at], value) }
}

// Whether a job can be done at these levels. A signal is only merged once its senders are settled.
spec fn Instant.may_do(self, job: Job<A>, levels: [Level]) -> Bool {
  match job {
    :merge(id) => Int(id) < @nets.size and @nets[Int(id)].is_complete(levels)
    else => true
  }
}

spec fn Instant.may_follow(self, job: Job<A>, trigger: Wire) -> Bool {
  every later: List<Level> {
    if @circuit.allows(later) and is_at(later, trigger, :high) { @may_do(job, later) }
  }
}

spec fn Instant.value_at(self, source: Source) -> V? {
  match source {
    :slot(slot) => @slots.get(slot)?.value
    :signal(id) => if Int(id) < @values.size { @values[Int(id)]?.value } else { none }
  }
}

spec fn Instant.merge_of_operands(self, operands: [Sent], name: S) -> V? {
  values = operands.map(operand => @value_at(operand.source))
  merge_of(values, (a, b) => merge_pair(@rules, name, a, b))
}

spec fn Instant.has_refused_job(self) -> Bool {
  any fault in @faults { fault.0 == on }
}

spec fn Instant.has_reached_fault(self) -> Bool {
  any fault in @faults { is_at(@circuit.levels, fault.0, :high) }
}

// Whether a question that has been asked is accounted for.
spec fn Instant.has_dealt_with(self, question: Wire) -> Bool {
  is_known(@circuit.levels, question) or @passes.is_holding(question) or @has_refused_job()
}

spec fn Instant.has_dealt_with_all(self) -> Bool {
  every question in @circuit.asked { @has_dealt_with(question) }
}
