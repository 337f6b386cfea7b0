// Works out values. Each call of the user's functions is a job, which is done when control
// has reached it and its arguments are known. So those functions never see a guess.
part of instant

// A place for one value, which a job may have yet to fill.
type Cell = index of Instant.cells

// The wire goes on once the cell has been filled.
type Operand { cell: Cell, ready: Wire }

type Job<A> =
  | check_type(SignalId, Cell)
  | merge(NetId)
  | compute(A, arguments: List<Cell>, into: Cell)
  | decide(A, arguments: List<Cell>)
  | read_variable(VariableId, into: Cell)
  | assign(VariableId, Cell)
  | ask_for_passes(repeat: NodeId)
  | check_tie(race: NodeId, finished: List<Wire>)

// Returns a term's value, which is ready only if control gets here.
fn Instant.evaluate_alone(edit self, term: Term<V, A>, go: Wire) -> Operand {
  var after_reads = go
  value = @evaluate(term, edit after_reads)
  Operand { cell: value.cell, ready: @circuit.both(after_reads, value.ready) }
}

// Moves `go` past the reads of variables, which never have to wait. A condition can be settled
// while some of its parts are still waiting, and what runs next mustn't change a variable under
// them.
fn Instant.evaluate(edit self, term: Term<V, A>, edit go: Wire) -> Operand {
  match term {
    :constant(value) => @known(value)
    :value(signal) => @value(@net_of(signal))
    :previous_value(signal) => @known(@previous_value(@net_of(signal)))
    :variable(variable) => {
      cell = @new_cell()
      go = @schedule(go, :read_variable(variable, cell))
      Operand { cell, ready: go }
    }
    :compute(action, terms) => {
      (cells, ready) = @evaluate_all(terms, edit go)
      cell = @new_cell()
      Operand { cell, ready: @schedule(ready, :compute(action, cells, cell)) }
    }
  }
}

// Returns the terms' cells, and a wire that goes on once control is here and they're all filled.
fn Instant.evaluate_all(edit self, terms: [Term<V, A>], edit go: Wire) -> (List<Cell>, Wire) {
  operands = terms.map(term => @evaluate(term, edit go))
  var ready = go
  for operand in operands { ready = @circuit.both(ready, operand.ready) }
  (operands.map(operand => operand.cell), ready)
}

fn Instant.known(edit self, take value: V) -> Operand {
  Operand { cell: @new_cell(value), ready: on }
}

fn Instant.new_cell(edit self, take value: V? = none) -> Cell {
  @cells.push(value)
  Cell(@cells.size - 1)
}

fn Instant.fill(edit self, cell: Cell, take value: V?) {
  require @cells[cell] is none
  proved require every net in @nets { net.cell != cell or net.is_complete(@circuit.levels) }

  @cells[cell] = value
}

fn Instant.content(self, cell: Cell) -> read V {
  @cells[cell] else panic("a cell is only read once it's ready")
}

fn Instant.contents(self, cells: [Cell]) -> List<V> { cells.map(cell => copy @content(cell)) }

// Arranges to do a job if the trigger goes on, and returns a wire for its answer. The wire is off
// if the trigger is. If the job has no answer, the wire stays unknown, and so does all that depends
// on it.
fn Instant.schedule(edit self, trigger: Wire, take job: Job<A>) -> Wire {
  proved require @may_follow(job, trigger)

  match @circuit.level(trigger) {
    :low => off
    :high => match @perform(job) {
      some(true) => on
      some(false) => off
      none => @circuit.loose()
    }
    :unknown => {
      question = @circuit.question(trigger)
      @jobs[question] = job
      question
    }
  }
}

// Returns the job's answer, or records why it has none.
fn Instant.perform(edit self, job: Job<A>) -> Bool? {
  proved require @may_do(job, @circuit.levels)
  claim if result is none or (old self).is_held_up() { @is_held_up() }

  match job {
    :check_type(signal, cell) => {
      name = @code.signals[signal].id()
      if @rules.fits(name, @content(cell)) { true } else { @refuse_job(:wrong_type(name)) }
    }
    :merge(net) => @merge(net)
    :compute(action, arguments, into) => {
      @fill(into, @rules.compute(action, @contents(arguments)))
      if @cells[into] is none { @refuse_job(:action_refused(action)) } else { true }
    }
    :decide(action, arguments) => {
      @rules.decide(action, @contents(arguments)) else @refuse_job(:action_refused(action))
    }
    :read_variable(variable, into) => {
      @fill(into, match @assigned.get(variable) {
        some(cell) => @cells[cell]
        none => @memory.variables[variable]
      })

      true
    }
    :assign(variable, cell) => {
      @assigned[variable] = cell
      true
    }
    :ask_for_passes(repeat) => {
      _ = @short_repeats.add(repeat)
      none
    }
    :check_tie(race, finished) => @check_tie(race, finished)
  }
}

// Lets the winners' follow-ups start, unless their order would matter. Every body has ended the
// instant by now, so it's known which have finished.
fn Instant.check_tie(edit self, node: NodeId, finished: [Wire]) -> Bool? {
  :race(race) = @code.nodes[node] else panic("only a race can be tied")
  winners = List.filled_by(finished.size, at => at).filter(at => @circuit.is_on(finished[at]))
  contested = @code.contested_variables(race, winners)
  for variable in contested { @add_fault(on, :tie_on_variable(@code.variables[variable])) }
  if contested.is_empty() { true } else { none }
}

fn Instant.refuse_job(edit self, take cause: Cause<S, A>) -> Bool? {
  @add_fault(on, cause)
  none
}

// Fills a net's cell, once each of its senders has either sent a value or been ruled out.
fn Instant.merge(edit self, id: NetId) -> Bool? {
  proved require @may_do(:merge(id), @circuit.levels)
  claim if result is none or (old self).is_held_up() { @is_held_up() }
  spec net = (old @nets)[Int(id)]
  spec arrived = net.sent.filter(operand => is_at(old @circuit.levels, operand.ready, :high))

  // Each value that was sent is merged once, and nothing else is.
  claim if not arrived.is_empty() {
    identical(
      @cells[Int(net.cell)],
      (old self).merge_of_operands(arrived, (old @code).signals[net.signal].id()),
    )
  }

  signal = @nets[id].signal
  cell = @nets[id].cell
  sent = @nets[id].sent.filter(operand => @circuit.is_on(operand.ready))
  if sent.is_empty() {
    @fill(cell, @previous_value(id))
    return true
  }

  name = @code.signals[signal].id()
  @fill(cell, @merge_all(name, sent))
  if @cells[cell] is none { return @refuse_job(:collision(name)) }
  if sent.size > 1 { @perform(:check_type(signal, cell)) } else { true }
}

fn Instant.merge_all(self, name: S, sent: [Operand]) -> V? {
  claim identical(result, @merge_of_operands(sent, name))

  var merged: V? = @content(sent[0].cell)
  for at in 1..sent.size {
    invariant identical(merged, @merge_of_operands(sent[..at], name))

    if merged is some(so_far) {
      merged = merge_pair(@rules, name, so_far, @content(sent[at].cell))
    }
  }

  merged
}

// Claims call the user's merge through this. They then take one that panics as a refusal, and don't
// have to prove that it can't.
fn merge_pair<S, V: Owned, A>(rules: Rules<S, V, A>, name: S, a: V, b: V) -> V? {
  rules.merge(name, a, b)
}

fn Instant.check_initial_values(edit self) {
  for signal in @code.signals {
    if signal is :valued(name, value) and not @rules.fits(name, value) {
      @add_fault(on, :wrong_type(name))
    }
  }
}
