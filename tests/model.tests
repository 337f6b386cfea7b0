// A slow, plain interpreter that's written from the specification, and shares no code with the
// engine. It walks the whole program again and again, learning a few facts about the signals each
// time, until a walk teaches it nothing. Its state is the program that remains to be run.
import lockstep { Abort, Cause, Condition, Expression, Signal }
import ./generator { Generator }
import ./helpers { Action, Name, Sample, attempt, inputs, outputs, rules, start }

// The ways for a program to end an instant. The exits follow these two, innermost first.
const finished = 0
const paused = 1

// If `rest` is none, the program hasn't certainly ended, and these are the ways that it still
// could.
data Ending { ways: Set<Int>, rest: Sample? = none }

// A signal in one run of its scope, which is told from the others by the path that led to it.
type Id = (Text, Name)

data Binding { id: Id, was_present: Bool, previous: Int? }

data Place {
  path: Text = "",
  is_certain: Bool = true,
  signals: Map<Name, Binding> = Map(),
  traps: List<Text> = [],
}

fn Place.at(self, step: Int, is_certain: Bool = true) -> Place {
  Place { ..self, path: "{@path}/{step}", is_certain: @is_certain and is_certain }
}

fn Place.binding(self, name: Name) -> Binding { @signals.get(name) else panic("it's declared") }

data Facts { presence: Map<Id, Bool> = Map(), values: Map<Id, Int> = Map() }

// An emission that the walk couldn't rule out. Its value is none until it has been worked out.
data Emission { id: Id, is_certain: Bool, value: Int? = none }

data Walk {
  facts: Facts,
  emissions: List<Emission> = [],
  variables: List<(Text, Int?)> = [],
  faults: Set<Cause<Name, Action>> = Set(),
  // What the walk would have liked to know.
  open_questions: Set<Cause<Name, Action>> = Set(),
}

const nothing: Sample = :sequence([])

fn ended(way: Int, is_certain: Bool) -> Ending {
  Ending { ways: Set.of([way]), rest: if is_certain { nothing } else { none } }
}

fn Ending.is_certainly(self, way: Int) -> Bool { @rest is not none and @ways.has(way) }

// Puts what remains of a paused program back inside the statement that was around it.
fn Ending.wrapped(self, wrap: fn(Sample) -> Sample) -> Ending {
  Ending {
    ways: @ways,
    rest: @rest.map(rest => if @ways.has(paused) { wrap(rest) } else { nothing }),
  }
}

fn Ending.or_else(self, other: Ending) -> Ending {
  Ending { ways: @ways.union(other.ways), rest: @rest else other.rest }
}

fn Ending.without(self, way: Int) -> Ending {
  Ending { ways: @ways.difference(Set.of([way])), rest: if @ways.has(way) { none } else { @rest } }
}

fn Walk.run(edit self, program: Sample, place: Place) -> Ending {
  match program {
    :pause => ended(paused, place.is_certain)
    :exit(label) => {
      ended(2 + (place.traps.reversed().find(label) else panic("it's trapped")), place.is_certain)
    }
    :emit(name) => {
      @emissions.push(Emission { id: place.binding(name).id, is_certain: place.is_certain })
      ended(finished, place.is_certain)
    }
    :send(name, expression) => {
      value = @checked(name, @evaluate(expression, place))
      @emissions.push(Emission { id: place.binding(name).id, is_certain: place.is_certain, value })
      ended(finished, value is not none)
    }
    :assign(name, expression) => {
      value = @evaluate(expression, place)
      if value is not none { @variables[@variable_position(name)].1 = value }
      ended(finished, value is not none)
    }
    :sequence(steps) => {
      [first, ..] = steps else return ended(finished, place.is_certain)
      later: Sample = :sequence(copy steps[1..])
      head = @run(first, place.at(0))
      so_far = head.without(finished).wrapped(rest => :sequence([rest, later]))
      if not head.ways.has(finished) { return so_far }
      so_far.or_else(@run(later, place.at(1, head.is_certainly(finished))))
    }
    :parallel(branches) => {
      var ways = Set.of([finished]), rests = List<Sample>(), is_certain = place.is_certain
      for at, branch in branches {
        ending = @run(branch, place.at(at))
        ways = Set.of(ways.keys().flat_map(a => ending.ways.map(b => max(a, b))))
        if ending.rest is some(rest) { rests.push(rest) } else { is_certain = false }
      }

      Ending { ways, rest: if is_certain { Sample.parallel(rests) } else { none } }
    }
    :when(condition, then, otherwise) => match @truth(condition, place) {
      some(true) => @run(then, place.at(0))
      some(false) => @run(otherwise, place.at(1))
      none => @run(then, place.at(0, false)).or_else(@run(otherwise, place.at(1, false)))
    }
    :forever(body, name) => {
      pass = @run(body, place)
      if pass.is_certainly(finished) { @faults.add(:instant_loop(name)) }
      pass.without(finished).wrapped(rest => :sequence([rest, program]))
    }
    :repeat(count, body) => @run(:sequence(List.filled(count, body)), place)
    :abort(abort) => @run_abort(abort, place)
    :suspend(condition, body) => @run(body, place).wrapped(rest => {
      :sequence([wait_until(:negated(condition)), :suspend(condition, rest)])
    })
    :trap(label, body) => {
      inside = Place { ..place, traps: place.traps + [label] }
      inner = @run(body, inside).wrapped(rest => :trap(label, rest))
      ways =
        inner.ways.map(way => if way == 2 { finished } else if way > 2 { way - 1 } else { way })
      Ending { ways: Set.of(ways), rest: inner.rest }
    }
    :with_signals(signals, body) => @run_scope(signals, body, place)
    :with_variable(name, initial, body) => {
      value = @evaluate(initial, place)
      @variables.push((name, value))
      inner = @run(body, place.at(0, value is not none))
      (_, last) = @variables.pop() else panic("it was pushed")
      inner.wrapped(rest => :with_variable(name, :constant(last else panic("it was set")), rest))
    }
  }
}

fn wait_until(trigger: Condition<Name, Int, Action>) -> Sample {
  body: Sample = :forever(:pause, "")
  :abort(Abort { trigger, body, handler: nothing, from: :this_instant, strength: :strong })
}

fn Walk.run_abort(edit self, abort: Abort<Name, Int, Action>, place: Place) -> Ending {
  truth: Bool? = if abort.from == :next_instant { false } else { @truth(abort.trigger, place) }
  is_weak = abort.strength == :weak
  var body = Ending { ways: Set() }
  if is_weak or truth != true {
    body = @run(abort.body, place.at(0, is_weak or truth == false))
      .wrapped(rest => :abort(Abort { ..abort, body: rest, from: :this_instant }))
  }

  if truth == false or (is_weak and not body.ways.has(paused)) { return body }
  is_certain = truth == true and (not is_weak or body.is_certainly(paused))
  handler = @run(abort.handler, place.at(1, is_certain))
  if truth == true {
    body.without(paused).or_else(handler)
  } else {
    Ending { ways: body.ways.union(handler.ways) }
  }
}

// In the program that remains, a scope declares each signal with its latest value. It declares it
// twice if it was present, which a real program can't do.
fn Walk.run_scope(edit self, signals: [Signal<Name, Int>], body: Sample, place: Place) -> Ending {
  var inside = place.at(0)
  for signal in signals {
    name: Name = signal.id()
    inside.signals[name] = Binding {
      id: (place.path, name),
      was_present: signals.count(other => other == signal) == 2,
      previous: if signal is :valued(_, value) { value } else { none },
    }
  }

  ending = @run(body, inside)
  var remembered = List<Signal<Name, Int>>()
  for name in Set.of(signals.map(signal => copy signal.id())) {
    binding = inside.binding(name)
    @learn_about(binding)
    latest = @facts.signal(binding.id)
    remembered.grow_by(if @facts.presence.get(binding.id) == true { 2 } else { 1 }, latest)
  }

  ending.wrapped(rest => :with_signals(remembered, rest))
}

fn Facts.signal(self, id: Id) -> Signal<Name, Int> {
  if @values.get(id) is some(value) { :valued(id.1, value) } else { :flag(id.1) }
}

// A signal is absent only once nothing can emit it, and has a value once every emitter is settled.
fn Walk.learn_about(edit self, binding: Binding) {
  emissions = @emissions.filter(emission => emission.id == binding.id)
  if emissions.is_empty() { @facts.presence[binding.id] = false }
  if emissions.any(emission => emission.is_certain) { @facts.presence[binding.id] = true }

  previous = binding.previous else return
  values = emissions.filter_map(emission => emission.value)
  if values.size < emissions.size { return }
  name = binding.id.1
  var merged = values.first() else previous
  for at in 1..values.size {
    merged = rules().merge(name, merged, values[at]) else {
      @faults.add(:collision(name))
      return
    }
  }

  if @checked(name, merged) is not none { @facts.values[binding.id] = merged }
}

fn Walk.checked(edit self, name: Name, value: Int?) -> Int? {
  if rules().fits(name, try value) { return value }
  @faults.add(:wrong_type(name))
  none
}

fn Walk.variable_position(self, name: Str) -> Int {
  @variables.find_last_where(((other, _)) => other == name) else panic("it's declared")
}

// Nothing is worked out on a path that might not be taken, but its questions are noted.
fn Walk.evaluate(edit self, expression: Expression<Name, Int, Action>, place: Place) -> Int? {
  found: Int? = match expression {
    :constant(value) => value
    :variable(name) => @variables[@variable_position(name)].1
    :previous_value(name) => place.binding(name).previous
    :value(name) => {
      value: Int? = @facts.values.get(place.binding(name).id)
      if value is none { @open_questions.add(:value_paradox(name)) }
      value
    }
    :compute(action, arguments) => {
      value = rules().compute(action, try @evaluate_all(arguments, place))
      if value is none { @faults.add(:action_refused(action)) }
      value
    }
  }

  if place.is_certain { found } else { none }
}

fn Walk.evaluate_all(
  edit self,
  arguments: [Expression<Name, Int, Action>],
  place: Place,
) -> List<Int>? {
  values = arguments.filter_map(argument => @evaluate(argument, place))
  if place.is_certain and values.size == arguments.size { values } else { none }
}

fn Walk.truth(edit self, condition: Condition<Name, Int, Action>, place: Place) -> Bool? {
  match condition {
    :present(name) => {
      truth: Bool? = @facts.presence.get(place.binding(name).id)
      if truth is none { @open_questions.add(:presence_paradox(name)) }
      truth
    }
    :absent(name) => not (try @truth(:present(name), place))
    :negated(inner) => not (try @truth(inner, place))
    :was_present(name) => place.binding(name).was_present
    :decide(action, arguments) => {
      truth = rules().decide(action, try @evaluate_all(arguments, place))
      if truth is none { @faults.add(:action_refused(action)) }
      truth
    }
    :all_of(parts) => {
      truths = parts.map(part => @truth(part, place))
      if truths.has(false) { false } else if truths.has(none) { none } else { true }
    }
    :any_of(parts) => {
      truths = parts.map(part => @truth(part, place))
      if truths.has(true) { true } else if truths.has(none) { none } else { false }
    }
  }
}

// Returns the last walk of an instant, and what remains of the program if it got to the end.
fn model_step(state: Sample, supplied: [Signal<Name, Int>]) -> (Walk, Sample?) {
  :with_signals(interface, program) = state else panic("the interface is the outermost scope")
  emitters: List<Sample> = supplied.map(input => match input {
    :flag(name) => Sample.emit(name)
    :valued(name, value) => :send(name, :constant(value))
  })

  var facts = Facts {}
  loop {
    var walk = Walk { facts }
    ending = walk.run(:with_signals(interface, :parallel(emitters + [program])), Place {})
    if walk.facts == facts {
      return (walk, if walk.faults.is_empty() { ending.rest } else { none })
    }

    facts = walk.facts
  }
}

test "the engine agrees with the model on random programs" (seed: u32) {
  var generator = Generator.new(seed)
  for _ in 0..10 {
    program = generator.program()
    var machine = start(program), state: Sample = :with_signals(inputs + outputs, program)
    for _ in 0..8 {
      supplied = generator.inputs()
      outcome = attempt(edit machine, supplied)
      (walk, rest) = model_step(state, supplied)
      if rest is some(next) {
        present = outputs.filter(output => walk.facts.presence.get(("", output.id())) == true)
        expect outcome == :emitted(present.map(output => walk.facts.signal(("", output.id()))))
        state = next
      } else {
        // The model doesn't work out which of its open questions are to blame for the others.
        :refused(causes) = outcome else panic("the engine accepted a step that the model refused")
        expect Set.of(causes).difference(walk.open_questions) == walk.faults
      }
    }
  }
}
