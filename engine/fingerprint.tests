import ../lockstep {
  abort, assign, contender, emit, exit, forever, nothing, parallel, pause, race, repeat, send,
  sequence, suspend, trap, weak_abort, when, with_signals, with_variable,
}
import ../tests/helpers { Motor }

type Name = x | y
type Sample = Program<Name, Int, Text>

fn of(program: Sample) -> Text { fingerprint_of(program, [], []) }

fn expressions() -> List<Expression<Name, Int, Text>> {
  [
    :constant(0),
    :value(:x),
    :value(:y),
    :previous_value(:x),
    :previous_value(:y),
    :variable("v"),
    :variable("w"),
    :compute("f", []),
    :compute("f", [:constant(0)]),
    :compute("f", [:value(:x)]),
    :compute("f", [:compute("f", []), :constant(0)]),
    :compute("f", [:compute("f", [:constant(0)])]),
  ]
}

fn conditions() -> List<Condition<Name, Int, Text>> {
  var simple: List<Condition<Name, Int, Text>> = [:decide("f", []), :all_of([]), :any_of([])]
  for name in Name.all {
    simple.append([:present(name), :absent(name), :was_present(name)])
  }

  for value in expressions() { simple.push(:decide("f", [value])) }
  simple.flat_map(part => [
    part,
    :negated(part),
    :all_of([part]),
    :any_of([part]),
    :all_of([:all_of([]), part]),
    :all_of([:all_of([part]), :present(:x)]),
    :any_of([:any_of([]), part]),
  ])
}

// Programs that each differ from some other in just one place.
fn programs() -> List<Sample> {
  var all: List<Sample> = [pause(), nothing(), parallel([]), emit(:x), emit(:y)]
  all.append([exit("t"), exit("u"), race([])])
  for value in expressions() {
    all.append([send(:x, value), send(:y, value), assign("v", value), assign("w", value)])
  }

  bodies: List<Sample> = [pause(), nothing()]
  for body in bodies {
    all.append([forever(body), forever(body, "t"), trap("t", body), trap("u", body)])
    all.append([repeat(1, body), sequence([body]), sequence([nothing(), body])])
    all.append([sequence([sequence([body])]), parallel([body]), parallel([parallel([body])])])
    all.append([parallel([parallel([]), body]), parallel([body, parallel([])])])
    all.append([with_signals([], body), with_signals([:flag(:x)], body)])
    all.append([with_signals([:flag(:y)], body), with_signals([:valued(:x, 0)], body)])
    for other in bodies {
      all.append([race([contender(body, other)]), race([contender(body), contender(other)])])
    }

    for value in expressions() {
      all.append([with_variable("v", value, body), with_variable("w", value, body)])
    }

    for condition in conditions() {
      all.push(suspend(condition, body))
      for other in bodies {
        all.push(when(condition, body, other))
        for from in lockstep.From.all {
          all.append([
            abort(condition, body, other, from),
            weak_abort(condition, body, other, from),
          ])
        }
      }
    }
  }

  all
}

test "any difference in the pieces or their names changes the fingerprint" {
  expect Set.of(programs().map(of)).size == programs().size
}

test "so does any difference in the inputs and outputs, or their order" {
  lists: List<List<Signal<Name, Int>>> = [
    [],
    [:flag(:x)],
    [:flag(:y)],
    [:valued(:x, 0)],
    [:flag(:x), :flag(:y)],
    [:flag(:y), :flag(:x)],
  ]

  program: Sample = pause()
  all = lists.flat_map(inputs => lists.map(outputs => fingerprint_of(program, inputs, outputs)))
  expect Set.of(all).size == all.size
}

fn tuned(number: Size, action: Text) -> Text {
  value: Expression<Name, Int, Text> = :compute(action, [:constant(number)])
  body: Sample = repeat(number, when(:decide(action, [value]), send(:x, value)))
  program: Sample = with_signals([:valued(:x, number)], with_variable("v", value, body))
  fingerprint_of(program, [:valued(:x, number)], [:valued(:y, number)])
}

test "constants, initial values, actions and repeat counts don't" {
  expect tuned(0, "add") == tuned(5, "subtract")
}

fn starting(number: Int) -> Text {
  program: Program<Motor, Int, Text> = emit(Motor { number })
  fingerprint_of(program, [], [:flag(Motor { number: 1 }), :flag(Motor { number: 2 })])
}

test "signals that print alike aren't taken for each other" { expect starting(1) != starting(2) }
