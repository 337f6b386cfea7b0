// A slow, plain interpreter that's written from the specification, and shares no code with the
// engine. It walks the whole program again and again, learning a few facts about the signals each
// time, until a walk teaches it nothing. Its state is the program that remains to be run.
//
// agreement.tests and pass_limit.tests compare the engine with it.
import lockstep { Abort, Cause, Condition, Contender, Expression, Signal }
import ./helpers { Action, Name, Outcome, Sample, inputs, outputs, rules }
import ./mistakes { shared_variables }

// The ways for a program to end an instant. The exits follow these two, innermost first.
const finished = 0
const paused = 1

// A signal in one run of its scope, which is told from the others by the path that led to it.
type Id = (Text, Name)

// Something that a walk has to know before it can go on. Work that was refused is never known.
type Need = presence(Id) | value(Id) | refused_work
type Needs = Set<Need>

// Either a value, or what it's waiting for.
data Answer<T> { value: T? = none, needs: Needs = Set() }

// If `rest` is none, the program hasn't certainly ended. These are then the ways that it still
// could, each with what it's waiting for.
data Ending { ways: Map<Int, Needs> = Map(), rest: Sample? = none }

data Binding { id: Id, was_present: Bool, previous: Int? }

data Place {
  path: Text = "",
  // Control is certain to get here if there are none.
  needs: Needs = Set(),
  signals: Map<Name, Binding> = Map(),
  traps: List<Text> = [],
}

fn Place.at(self, step: Int, needs: Needs = Set()) -> Place {
  Place { ..self, path: "{@path}/{step}", needs: @needs.union(needs) }
}

fn Place.binding(self, name: Name) -> Binding { @signals.get(name) else panic("it's declared") }

data Facts { presence: Map<Id, Bool> = Map(), values: Map<Id, Int> = Map() }

// An emission that the walk couldn't rule out, and what it's waiting for. A flag's has no value.
data Emission { id: Id, needs: Needs, sent: Answer<Int> = Answer {} }

data Walk {
  facts: Facts,
  emissions: List<Emission> = [],
  variables: List<(Text, Int?)> = [],
  faults: Set<Cause<Name, Action>> = Set(),
  passes_started: Size = 0,
  // What each fact that's still unknown is waiting for.
  waits: Map<Need, Needs> = Map(),
}

const nothing: Sample = :sequence([])

fn ended(way: Int, needs: Needs) -> Ending {
  Ending { ways: Map.of_pairs([(way, needs)]), rest: if needs.is_empty() { nothing } else { none } }
}

fn Ending.add(edit self, way: Int, needs: Needs) { @ways.get_or_insert(way, Set()).add_all(needs) }

// Puts what remains of a paused program back inside the statement that was around it.
fn Ending.wrapped(self, wrap: fn(Sample) -> Sample) -> Ending {
  Ending {
    ways: @ways,
    rest: @rest.map(rest => if @ways.has(paused) { wrap(rest) } else { nothing }),
  }
}

fn Ending.or_else(self, other: Ending) -> Ending {
  var both = Ending { ways: @ways, rest: @rest else other.rest }
  for way, needs in other.ways { both.add(way, needs) }
  both
}

fn Ending.without(self, way: Int) -> Ending {
  var others = copy self
  if others.ways.swap_remove(way) is not none { others.rest = none }
  others
}

fn Walk.run(edit self, program: Sample, place: Place) -> Ending {
  match program {
    :pause => ended(paused, place.needs)
    :exit(label) => {
      ended(2 + (place.traps.reversed().find(label) else panic("it's trapped")), place.needs)
    }
    :emit(name) => {
      @emissions.push(Emission { id: place.binding(name).id, needs: place.needs })
      ended(finished, place.needs)
    }
    :send(name, expression) => {
      sent = @checked(name, @evaluate(expression, place))
      @emissions.push(Emission { id: place.binding(name).id, needs: place.needs, sent })
      ended(finished, sent.needs)
    }
    :assign(name, expression) => {
      answer = @evaluate(expression, place)
      if answer.value is not none { @variables[@variable_position(name)].1 = answer.value }
      ended(finished, answer.needs)
    }
    :sequence(steps) => {
      [first, ..] = steps else return ended(finished, place.needs)
      later: Sample = :sequence(copy steps[1..])
      head = @run(first, place.at(0))
      so_far = head.without(finished).wrapped(rest => :sequence([rest, later]))
      needs = head.ways.get(finished) else return so_far
      so_far.or_else(@run(later, place.at(1, needs)))
    }
    :parallel(branches) => {
      endings = List.filled_by(branches.size, at => @run(branches[at], place.at(at)))
      side_by_side(endings, place.needs)
    }
    :race(contenders) => @run_race(contenders, place)
    :when(condition, then, otherwise) => {
      truth = @truth(condition, place)
      var ending = Ending {}
      if truth.value != false { ending = @run(then, place.at(0, truth.needs)) }
      if truth.value != true {
        ending = ending.or_else(@run(otherwise, place.at(1, truth.needs)))
      }

      ending
    }
    :forever(body, name) => {
      pass = @run(body, place)
      if pass.rest is not none and pass.ways.has(finished) { @faults.add(:instant_loop(name)) }
      pass.without(finished).wrapped(rest => :sequence([rest, program]))
    }
    :repeat(0, _) => ended(finished, place.needs)
    :repeat(count, body) => {
      if place.needs.is_empty() { @passes_started += 1 }
      @run(:sequence([body, :repeat(count - 1, body)]), place)
    }
    :abort(abort) => @run_abort(abort, place)
    :suspend(condition, body) => @run(body, place).wrapped(rest => {
      :sequence([wait_until(:negated(condition)), :suspend(condition, rest)])
    })
    :trap(label, body) => {
      inside = Place { ..place, traps: place.traps + [label] }
      inner = @run(body, inside).wrapped(rest => :trap(label, rest))
      var ending = Ending { rest: inner.rest }
      for way, needs in inner.ways {
        ending.add(if way == 2 { finished } else if way > 2 { way - 1 } else { way }, needs)
      }

      ending
    }
    :with_signals(signals, body) => @run_scope(signals, body, place)
    :with_variable(name, initial, body) => {
      answer = @evaluate(initial, place)
      @variables.push((name, answer.value))
      inner = @run(body, place.at(0, answer.needs))
      (_, last) = @variables.pop() else panic("it was pushed")
      inner.wrapped(
        rest => :with_variable(name, :constant(last else panic("it was set")), under_way(rest))
      )
    }
  }
}

// Combines each way that one could end with each way that the others could.
fn joined(first: Ending, others: [Ending], combine: fn(Int, Int) -> Int) -> Ending {
  var all = Ending { ways: first.ways }
  for other in others {
    var next = Ending {}
    for a, a_needs in all.ways {
      for b, b_needs in other.ways { next.add(combine(a, b), a_needs.union(b_needs)) }
    }

    all = next
  }

  all
}

fn side_by_side(branches: [Ending], needs: Needs) -> Ending {
  var all = joined(ended(finished, needs), branches, (a, b) => max(a, b))
  rests = branches.filter_map(branch => copy branch.rest)
  if needs.is_empty() and rests.size == branches.size { all.rest = :parallel(rests) }
  all
}

fn Walk.run_race(edit self, contenders: [Contender<Name, Int, Action>], place: Place) -> Ending {
  count = contenders.size
  bodies = List.filled_by(count, at => @run(contenders[at].body, place.at(at)))

  // It takes one body to finish, and none to exit.
  var all = joined(ended(paused, place.needs), bodies, (a, b) => {
    if max(a, b) > paused { max(a, b) } else { min(a, b) }
  })

  if side_by_side(bodies, place.needs).rest is some(:parallel(rests)) {
    all.rest = :race(List.filled_by(count, at => Contender { ..contenders[at], body: rests[at] }))
  }

  var won: Needs = all.ways.get(finished) else return all
  if won.is_empty() {
    winners = List.filled_by(count, at => at).filter(at => bodies[at].ways.has(finished))
    in_scope = @variables.map(((name, _)) => name)
    for name in shared_variables(winners.map(at => contenders[at].follow_up), in_scope) {
      won = @refuse<Bool>(:tie_on_variable(name)).needs
    }
  }

  var afterward = List<Ending>(), can_finish = false
  for at, body in bodies {
    var own = Ending {}
    if body.ways.get(finished) is some(needs) {
      own = @run(contenders[at].follow_up, place.at(count + at, won.union(needs)))
      can_finish = can_finish or own.ways.has(finished)
    }

    // A loser has nothing more to do.
    if body.ways.get(paused) is some(needs) { own = own.or_else(ended(finished, won.union(needs))) }
    afterward.push(own)
  }

  follow_ups = side_by_side(afterward, won)
  all.without(finished).or_else(if can_finish { follow_ups } else { follow_ups.without(finished) })
}

fn wait_until(trigger: Condition<Name, Int, Action>) -> Sample {
  body: Sample = :forever(:pause, "")
  :abort(Abort { trigger, body, handler: nothing, from: :this_instant, strength: :strong })
}

fn Walk.run_abort(edit self, abort: Abort<Name, Int, Action>, place: Place) -> Ending {
  truth = if abort.from == :next_instant {
    Answer { value: false }
  } else {
    @truth(abort.trigger, place)
  }

  is_weak = abort.strength == :weak
  var body = Ending {}
  if is_weak or truth.value != true {
    body = @run(abort.body, place.at(0, if is_weak { Set() } else { truth.needs }))
      .wrapped(rest => :abort(Abort { ..abort, body: rest, from: :this_instant }))
  }

  if truth.value == false { return body }
  if not is_weak {
    return body.or_else(@run(abort.handler, place.at(1, truth.needs)))
  }

  // A weak abort only replaces a pause.
  needs = (body.ways.get(paused) else return body).union(truth.needs)
  var ending = body.without(paused)
  if truth.value is none { ending.add(paused, needs) }
  ending.or_else(@run(abort.handler, place.at(1, needs)))
}

// In the program that remains, a scope declares each signal with its latest value. It declares it
// twice if it was present, which a real program can't do.
fn Walk.run_scope(edit self, signals: [Signal<Name, Int>], body: Sample, place: Place) -> Ending {
  var inside = place.at(0)
  for signal in signals {
    name: Name = signal.id()
    inside.signals[name] = Binding {
      id: (place.path, name),
      was_present: signals.count(other => other == signal) == 2,
      previous: if signal is :valued(_, value) { value } else { none },
    }
  }

  ending = @run(body, inside)
  var remembered = List<Signal<Name, Int>>()
  for name in Set.of(signals.map(signal => copy signal.id())) {
    binding = inside.binding(name)
    @learn_about(binding)
    latest = @facts.signal(binding.id)
    remembered.grow_by(if @facts.presence.get(binding.id) == true { 2 } else { 1 }, latest)
  }

  ending.wrapped(rest => :with_signals(remembered, under_way(rest)))
}

// Marks what remains of a scope's body, so that a patch can tell live data from initial values.
pub fn under_way(rest: Sample) -> Sample {
  if is_under_way(rest) { rest } else { :trap("under way", rest) }
}

pub fn is_under_way(body: Sample) -> Bool { body is :trap("under way", _) }

fn Facts.signal(self, id: Id) -> Signal<Name, Int> {
  if @values.get(id) is some(value) { :valued(id.1, value) } else { :flag(id.1) }
}

// A signal is absent only once nothing can emit it, and has a value once every emitter is settled.
fn Walk.learn_about(edit self, binding: Binding) {
  emissions = @emissions.filter(emission => emission.id == binding.id)
  if emissions.is_empty() {
    @facts.presence[binding.id] = false
  } else if emissions.any(emission => emission.needs.is_empty()) {
    @facts.presence[binding.id] = true
  } else {
    @waits[:presence(binding.id)] = union(emissions.map(emission => emission.needs))
  }

  previous = binding.previous else return
  answer = @merged(binding.id.1, emissions.map(emission => emission.sent), previous)
  match answer.value {
    some(value) => @facts.values[binding.id] = value
    none => @waits[:value(binding.id)] = answer.needs
  }
}

fn Walk.merged(edit self, name: Name, sent: [Answer<Int>], previous: Int) -> Answer<Int> {
  all = gathered(sent)
  values = all.value else return Answer { needs: all.needs }
  var merged = values.first() else previous
  for at in 1..values.size {
    merged = rules().merge(name, merged, values[at]) else return @refuse(:collision(name))
  }

  @checked(name, Answer { value: merged })
}

fn Walk.checked(edit self, name: Name, answer: Answer<Int>) -> Answer<Int> {
  value = answer.value else return answer
  if rules().fits(name, value) { answer } else { @refuse(:wrong_type(name)) }
}

fn Walk.refuse<T>(edit self, cause: Cause<Name, Action>) -> Answer<T> {
  @faults.add(cause)
  waiting_for(:refused_work)
}

fn waiting_for<T>(need: Need) -> Answer<T> { Answer { needs: Set.of([need]) } }

fn union(all: [Needs]) -> Needs { Set.of(all.flat_map(needs => needs.keys())) }

fn gathered(answers: [Answer<Int>]) -> Answer<List<Int>> {
  needs = union(answers.map(answer => answer.needs))
  if not needs.is_empty() { return Answer { needs } }
  Answer { value: answers.map(answer => answer.value else panic("it waits for nothing")) }
}

fn Walk.variable_position(self, name: Str) -> Int {
  @variables.find_last_where(((other, _)) => other == name) else panic("it's declared")
}

// Nothing is worked out on a path that might not be taken, but what it needs is noted.
fn Walk.evaluate(
  edit self,
  expression: Expression<Name, Int, Action>,
  place: Place,
) -> Answer<Int> {
  found: Answer<Int> = match expression {
    :constant(value) => Answer { value }
    :variable(name) => Answer { value: @variables[@variable_position(name)].1 }
    :previous_value(name) => Answer { value: place.binding(name).previous }
    :value(name) => match @facts.values.get(place.binding(name).id) {
      some(value) => Answer { value }
      none => waiting_for(:value(place.binding(name).id))
    }
    :compute(action, arguments) => {
      all = @evaluate_all(arguments, place)
      values = all.value else return Answer { needs: all.needs }
      Answer { value: rules().compute(action, values) else return @refuse(:action_refused(action)) }
    }
  }

  if place.needs.is_empty() { found } else { Answer { needs: found.needs.union(place.needs) } }
}

fn Walk.evaluate_all(
  edit self,
  arguments: [Expression<Name, Int, Action>],
  place: Place,
) -> Answer<List<Int>> {
  all = gathered(arguments.map(argument => @evaluate(argument, place)))
  if place.needs.is_empty() { all } else { Answer { needs: all.needs.union(place.needs) } }
}

fn Walk.truth(edit self, condition: Condition<Name, Int, Action>, place: Place) -> Answer<Bool> {
  match condition {
    :present(name) => match @facts.presence.get(place.binding(name).id) {
      some(value) => Answer { value }
      none => waiting_for(:presence(place.binding(name).id))
    }
    :absent(name) => @truth(:negated(:present(name)), place)
    :negated(inner) => {
      truth = @truth(inner, place)
      Answer { value: truth.value.map(value => not value), needs: truth.needs }
    }
    :was_present(name) => Answer { value: place.binding(name).was_present }
    :decide(action, arguments) => {
      all = @evaluate_all(arguments, place)
      values = all.value else return Answer { needs: all.needs }
      Answer { value: rules().decide(action, values) else return @refuse(:action_refused(action)) }
    }
    :all_of(parts) => settled_by(false, parts.map(part => @truth(part, place)))
    :any_of(parts) => settled_by(true, parts.map(part => @truth(part, place)))
  }
}

// Joins the parts of a condition, when any one part with the deciding value settles it.
fn settled_by(deciding: Bool, parts: [Answer<Bool>]) -> Answer<Bool> {
  if parts.any(part => part.value == deciding) { return Answer { value: deciding } }
  needs = union(parts.map(part => part.needs))
  if needs.is_empty() { Answer { value: not deciding } } else { Answer { needs } }
}

// All that a fact is waiting for, directly or through others.
fn Walk.awaited(self, need: Need) -> Needs {
  var found: Needs = @waits.get(need) else Set()
  loop {
    more = found.union(union(found.filter_map(other => copy @waits.get(other))))
    if more == found { return found }
    found = more
  }
}

// A fact is to blame if everything that it waits for waits for it in turn.
fn Walk.causes(self) -> List<Cause<Name, Action>> {
  var causes = copy @faults
  for need, _ in @waits {
    if not @awaited(need).all(other => @awaited(other).has(need)) { continue }
    if need is :presence((_, name)) { causes.add(:presence_paradox(name)) }
    if need is :value((_, name)) { causes.add(:value_paradox(name)) }
  }

  causes.keys().sorted_by(cause => "{cause}")
}

// Returns the last walk of an instant, and how it ended.
fn settle(program: Sample) -> (Walk, Ending) {
  var facts = Facts {}
  loop {
    var walk = Walk { facts }
    ending = walk.run(program, Place {})
    if walk.facts == facts { return (walk, ending) }
    facts = walk.facts
  }
}

// The interface is the outermost scope of what remains, until the program finishes.
pub data Model { remaining: Sample, pass_limit: Size, is_finished: Bool = false }

pub fn Model.new(program: Sample, pass_limit: Size = 1_000_000) -> Model {
  Model { remaining: :with_signals(inputs + outputs, program), pass_limit }
}

pub fn Model.step(edit self, supplied: [Signal<Name, Int>]) -> Outcome {
  :with_signals(interface, program) = @remaining else panic("the interface is the outermost scope")
  var emitters = List<Sample>(), misuses = Set<Cause<Name, Action>>()
  for input in supplied {
    match (input, inputs.first_where(declared => declared.id() == input.id())) {
      (:flag(name), some(:flag(_))) => emitters.push(:emit(name))
      (:valued(name, value), some(:valued(_, _))) => emitters.push(:send(name, :constant(value)))
      (_, some(_)) => misuses.add(:wrong_type(input.id()))
      (_, none) => misuses.add(:not_an_input(input.id()))
    }
  }

  // Bad inputs are refused before the program runs.
  var reception = settle(:with_signals(interface, :parallel(emitters))).0
  reception.faults.add_all(misuses)
  if not reception.faults.is_empty() { return :refused(reception.causes()) }

  (walk, ending) = settle(:with_signals(interface, :parallel(emitters + [program])))
  if walk.passes_started > @pass_limit { return :refused([:too_many_passes]) }
  rest = ending.rest else return :refused(walk.causes())
  if not walk.faults.is_empty() { return :refused(walk.causes()) }

  @is_finished = ending.ways.has(finished)
  @remaining = if @is_finished { Model.new(nothing).remaining } else { rest }
  present = outputs.filter(output => walk.facts.presence.get(("", output.id())) == true)
  :emitted(present.map(output => walk.facts.signal(("", output.id()))))
}
