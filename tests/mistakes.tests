// Compares `Machine.new` with a plain search for every mistake in a program. Branches can only be
// reordered because it refuses those that clash over a variable.
import lockstep {
  Condition, Expression, Mistake, Signal, abort, assign, contender, forever, halt, parallel, pause,
  race, repeat, send, sequence, suspend, trap, weak_abort, when, with_signals, with_variable,
}
import ./generator { Generator }
import ./helpers { Action, Name, Sample, attempt, inputs, outputs, start }

// The innermost declaration of each name is last, and the inputs are first.
data Scope { signals: List<Signal<Name, Int>>, variables: List<Text> = [], traps: List<Text> = [] }

// What a piece of a program does with the variables that are declared outside it, and its mistakes.
data Findings {
  reads: Set<Text> = Set(),
  writes: Set<Text> = Set(),
  mistakes: Set<Mistake<Name>> = Set(),
}

fn only(mistake: Mistake<Name>) -> Findings { Findings { mistakes: Set.of([mistake]) } }

fn together(parts: [Findings]) -> Findings {
  Findings {
    reads: Set.of(parts.flat_map(part => part.reads.keys())),
    writes: Set.of(parts.flat_map(part => part.writes.keys())),
    mistakes: Set.of(parts.flat_map(part => part.mistakes.keys())),
  }
}

fn Scope.search(self, program: Sample) -> Findings {
  match program {
    :pause => Findings {}
    :emit(name) => @signal(name, :emit)
    :send(name, value) => together([@signal(name, :send), @expression(value)])
    :sequence(steps) => together(steps.map(step => @search(step)))
    :parallel(branches) => side_by_side(branches.map(branch => @search(branch)))
    :race(contenders) => {
      bodies = side_by_side(contenders.map(it => @search(it.body)))
      together([bodies] + contenders.map(it => @search(it.follow_up)))
    }
    :when(test, then, otherwise) => together([@condition(test), @search(then), @search(otherwise)])
    :forever(body, _) | :repeat(_, body) => @search(body)
    :abort(it) => together([@condition(it.trigger), @search(it.body), @search(it.handler)])
    :suspend(test, body) => together([@condition(test), @search(body)])
    :trap(label, body) => Scope { ..self, traps: @traps + [label] }.search(body)
    :exit(label) => if @traps.has(label) { Findings {} } else { only(:exit_outside_trap(label)) }
    :with_signals(signals, body) => {
      var inner = Scope { ..self, signals: @signals + signals }.search(body)
      for signal in signals {
        if signals.count(other => other.id() == signal.id()) > 1 {
          inner.mistakes.add(:declared_twice(signal.id()))
        }
      }

      inner
    }
    :with_variable(name, initial, body) => {
      var inner = Scope { ..self, variables: @variables + [name] }.search(body)
      inner.reads.retain(other => other != name)
      inner.writes.retain(other => other != name)
      together([@expression(initial), inner])
    }
    :assign(name, value) => {
      target = @expression(:variable(name))
      together([Findings { writes: target.reads, mistakes: target.mistakes }, @expression(value)])
    }
  }
}

fn side_by_side(branches: [Findings]) -> Findings {
  var all = together(branches)
  for at, writer in branches {
    for other_at, other in branches {
      if at == other_at { continue }
      for name in writer.writes.intersection(other.reads.union(other.writes)) {
        all.mistakes.add(:shared_variable(name))
      }
    }
  }

  all
}

fn Scope.condition(self, condition: Condition<Name, Int, Action>) -> Findings {
  match condition {
    :present(name) | :absent(name) | :was_present(name) => @signal(name, :check)
    :decide(_, arguments) => together(arguments.map(argument => @expression(argument)))
    :negated(inner) => @condition(inner)
    :all_of(parts) | :any_of(parts) => together(parts.map(part => @condition(part)))
  }
}

fn Scope.expression(self, expression: Expression<Name, Int, Action>) -> Findings {
  match expression {
    :constant(_) => Findings {}
    :value(name) | :previous_value(name) => @signal(name, :fetch)
    :variable(name) if @variables.has(name) => Findings { reads: Set.of([name]) }
    :variable(name) => only(:undeclared_variable(name))
    :compute(_, arguments) => together(arguments.map(argument => @expression(argument)))
  }
}

type Use = check | fetch | emit | send

fn Scope.signal(self, name: Name, use: Use) -> Findings {
  at = @signals.find_last_where(signal => signal.id() == name)
    else return only(:undeclared_signal(name))

  match (use, @signals[at]) {
    (:emit | :send, _) if at < inputs.size => only(:emits_input(name))
    (:emit, :valued(_, _)) => only(:needs_value(name))
    (:send | :fetch, :flag(_)) => only(:has_no_value(name))
    else => Findings {}
  }
}

// Returns those of the variables in scope that some programs couldn't share as parallel branches.
pub fn shared_variables(programs: [Sample], take variables: List<Text>) -> List<Text> {
  scope = Scope { signals: inputs + outputs, variables }
  side_by_side(programs.map(program => scope.search(program))).mistakes
    .filter_map(mistake => if mistake is :shared_variable(name) { copy name } else { none })
}

fn mistakes_in(program: Sample) -> Set<Mistake<Name>> {
  Scope { signals: inputs + outputs }.search(program).mistakes
}

test "a program is refused exactly when it has a mistake, and for one that it has" (seed: u32) {
  var generator = Generator.new(seed)
  for _ in 0..30 {
    program = generator.careless_program()
    _ = start(program) catch mistake {
      expect mistakes_in(program).has(mistake)
      continue
    }

    expect mistakes_in(program).is_empty()
  }
}

// This doesn't rely on the search above to say what a clash is.
test "any program that's accepted can be reordered, however it uses variables" (seed: u32) {
  var generator = Generator.new(seed)
  for _ in 0..30 {
    program = generator.careless_program()
    var original = start(program) catch _ { continue }
    var reordered = start(generator.shuffled(program))
    for _ in 0..4 {
      supplied = generator.inputs()
      expect attempt(edit original, supplied) == attempt(edit reordered, supplied)
    }
  }
}

test "many careless programs are valid, many only clash, and the rest make every other mistake" {
  var generator = Generator.new(1), valid = 0, clashes = 0, kinds = Set<Text>()
  for _ in 0..1000 {
    mistakes = mistakes_in(generator.careless_program())
    if mistakes.is_empty() { valid += 1 }
    if mistakes.keys() is [:shared_variable(_)] { clashes += 1 }
    kinds.extend(mistakes.map(mistake => "{mistake.name}"))
  }

  expect valid > 200 and clashes > 50
  expect kinds.keys().sorted() == [
    "declared_twice", "emits_input", "exit_outside_trap", "has_no_value", "needs_value",
    "shared_variable", "undeclared_signal", "undeclared_variable",
  ]
}

test "a clash is found wherever the two uses are" {
  value: Expression<Name, Int, Action> = :compute(:add, [:constant(1), :variable("v")])
  condition: Condition<Name, Int, Action> =
    :negated(:all_of([:present(:a), :any_of([:decide(:above(0), [value])])]))

  writer: Sample = assign("v", :constant(1))
  use: Sample = each(
    writer,
    send(:m, value),
    with_variable("v", value, pause()),
    with_variable("w", :constant(0), assign("w", value)),
    when(condition, pause()),
    abort(condition, halt()),
    weak_abort(condition, halt()),
    suspend(condition, halt()),
  )

  hidden: Sample = each(
    sequence([halt(), use]),
    parallel([use, halt()]),
    race([contender(use)]),
    race([contender(halt(), use)]),
    when(:present(:a), pause(), use),
    abort(:present(:a), halt(), use),
    suspend(:present(:a), forever(repeat(0, use))),
    trap("t", with_signals([:flag(:s)], use)),
  )

  branches: List<Sample> = each([writer, pause(), hidden], [hidden, pause(), writer])
  expect start(with_variable("v", :constant(0), parallel(branches))) fails :shared_variable("v")
  expect start(with_variable("v", :constant(0), sequence(branches))) succeeds

  as_bodies: Sample = race(branches.map(branch => contender(branch)))
  as_follow_ups: Sample = race(branches.map(branch => contender(pause(), branch)))
  expect start(with_variable("v", :constant(0), as_bodies)) fails :shared_variable("v")
  expect start(with_variable("v", :constant(0), as_follow_ups)) succeeds
}
