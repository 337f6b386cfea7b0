// Works out values. A variable is read or assigned, and the user's functions are called, by a job
// that waits until control has reached it and its arguments are known. So they never see a guess.
part of instant

// Where a value is, or will be once a job has worked it out.
type Source = slot(Slot) | signal(NetId)

// The wire goes on once the value is there.
type Operand { source: Source, ready: Wire }

// Returns a term's value, which is ready only if control gets here.
fn Instant.evaluate_alone(edit self, term: Term<V, A>, go: Wire) -> Operand {
  var after_reads = go
  value = @evaluate(term, edit after_reads)
  Operand { source: value.source, ready: @circuit.both(after_reads, value.ready) }
}

// Moves `go` past the reads of variables, which never have to wait. A condition can be settled
// while some of its parts are still waiting, and what runs next mustn't change a variable under
// them.
fn Instant.evaluate(edit self, term: Term<V, A>, edit go: Wire) -> Operand {
  match term {
    :constant(value) => @known(value)
    :value(signal) => @value(@net_of(signal))
    :previous_value(signal) => @known(@previous_value(@net_of(signal)))
    :variable(variable) => {
      slot = @slots.reserve()
      go = @schedule(go, :read_variable(variable, slot))
      Operand { source: :slot(slot), ready: go }
    }
    :compute(action, terms) => {
      (arguments, ready) = @evaluate_all(terms, edit go)
      slot = @slots.reserve()
      Operand { source: :slot(slot), ready: @schedule(ready, :compute(action, arguments, slot)) }
    }
  }
}

// Returns the terms' sources, and a wire that goes on once control is here and they're all ready.
fn Instant.evaluate_all(edit self, terms: [Term<V, A>], edit go: Wire) -> (List<Source>, Wire) {
  operands = terms.map(term => @evaluate(term, edit go))
  var ready = go
  for operand in operands { ready = @circuit.both(ready, operand.ready) }
  (operands.map(operand => operand.source), ready)
}

fn Instant.known(edit self, take value: Frozen<V>) -> Operand {
  slot = @slots.reserve()
  @slots.fill(slot, value)
  Operand { source: :slot(slot), ready: on }
}

fn Instant.set_value(edit self, id: NetId, take value: Frozen<V>) {
  require @values[Int(id)] is none
  proved require @may_do(:merge(id), @circuit.levels)

  @values[Int(id)] = value
}

fn Instant.content(self, source: Source) -> read V {
  match source {
    :slot(slot) => (@slots.get(slot) else panic("a slot is only read once it's filled")).value
    :signal(id) => @value_of(id).value
  }
}

// Returns a value for the last time.
fn Instant.use_up(edit self, source: Source) -> Frozen<V> {
  match source {
    :slot(slot) => @slots.release(slot)
    :signal(id) => @value_of(id)
  }
}

fn Instant.value_of(self, id: NetId) -> read Frozen<V> {
  @values[Int(id)] else panic("a signal is only read once it has its value")
}

// The user's functions take a list, so these are copies, which only last for the call.
fn Instant.arguments(edit self, sources: [Source]) -> List<V> {
  sources.map(source => @use_up(source).into_owned())
}

// The rest of this file does the jobs that `perform` hands it.

fn Instant.read_variable(edit self, variable: VariableId, into: Slot) {
  @slots.fill(into, match @assigned.get(variable) {
    some(value) => value
    none => @memory.variables[variable] else panic("a variable is set when its scope starts")
  })
}

fn Instant.compute(edit self, action: A, sources: [Source], into: Slot) -> Reply {
  arguments = @arguments(sources)
  value = @rules.compute(action, arguments) else return @refuse_job(:action_refused(action))
  @slots.fill(into, Frozen.of(value))
  :yes
}

fn Instant.decide(edit self, action: A, sources: [Source]) -> Reply {
  arguments = @arguments(sources)
  is_true = @rules.decide(action, arguments) else return @refuse_job(:action_refused(action))
  if is_true { :yes } else { :no }
}

fn Instant.check_type(edit self, signal: SignalId, source: Source) -> Reply {
  name = @code.signals[signal].id()
  if @rules.fits(name, @content(source)) { :yes } else { @refuse_job(:wrong_type(name)) }
}

// Gives a net its value, once each of its senders has either sent a value or been ruled out.
fn Instant.merge(edit self, id: NetId) -> Reply {
  require @values[Int(id)] is none
  proved require @may_do(:merge(id), @circuit.levels)
  claim if result is :refused { @has_refused_job() }
  spec net = (old @nets)[Int(id)]
  spec arrived = (old self).arrivals(id)

  // Each value that was sent is merged once, and nothing else is.
  claim if not arrived.is_empty() {
    identical(
      @value_at(:signal(id)),
      (old self).merge_of_operands(arrived, (old @code).signals[net.signal].id()),
    )
  }

  signal = @nets[id].signal
  name = @code.signals[signal].id()
  sent = @arrivals(id)
  if sent.is_empty() {
    @set_value(id, @previous_value(id))
    return :yes
  }

  if sent is [only] {
    @set_value(id, @use_up(only.source))
    return :yes
  }

  merged = @merge_all(name, sent) else return @refuse_job(:collision(name))
  @set_value(id, Frozen.of(merged))
  @check_type(signal, :signal(id))
}

fn Instant.merge_all(self, name: S, sent: [Sent]) -> V? {
  claim identical(result, @merge_of_operands(sent, name))

  var merged: V? = @content(sent[0].source)
  for at in 1..sent.size {
    invariant identical(merged, @merge_of_operands(sent[..at], name))

    if merged is some(so_far) {
      merged = merge_pair(@rules, name, so_far, @content(sent[at].source))
    }
  }

  merged
}

// Claims call the user's merge through this. They then take one that panics as a refusal, and don't
// have to prove that it can't.
fn merge_pair<S, V: Owned, A>(rules: Rules<S, V, A>, name: S, a: V, b: V) -> V? {
  rules.merge(name, a, b)
}
