// A step's memory mustn't grow with a value's size times the number of times that it's read.
import lockstep {
  Expression, Machine, Program, Rules, Signal, assign, emit, exit, pause, repeat, send, sequence,
  trap, when, with_signals, with_variable,
}
import ./budget { Checks }

// A small number is a list of one.
type Value = List<Int>
type Name = level | found | local | relay
type Action = next | duplicate | is_target
type Enemy = Program<Name, Value, Action>
type Read = Expression<Name, Value, Action>

const tiles = 40_000

fn compute(action: Action, arguments: [Value]) -> Value? {
  match action {
    :next => [arguments[0][0] + 1]
    :duplicate => arguments[0]
    :is_target => none
  }
}

fn decide(_action: Action, arguments: [Value]) -> Bool? { arguments[0][arguments[1][0]] == 1 }

fn merge(_signal: Name, a: Value, _b: Value) -> Value? { a }

fn map_with_target(target: Int) -> Value {
  List.filled_by(tiles, at => if at == target { 1 } else { 0 })
}

fn look_at(map: Read) -> Enemy {
  when(:decide(:is_target, [map, :variable("at")]), exit("done"))
}

// Tries one tile in each pass.
fn search(look: Enemy) -> Enemy {
  pass: Enemy = sequence([look, assign("at", :compute(:next, [:variable("at")]))])
  sequence([with_variable("at", :constant([0]), trap("done", repeat(tiles, pass))), emit(:found)])
}

// Supplies the map, which is put in a variable, and steps until the program finishes.
fn finds_target(body: Enemy, map: Value) -> Bool {
  program: Enemy = with_variable("map", :value(:level), body)
  rules = Rules<Name, Value, Action> { compute, decide, merge }
  var machine = Machine.new(program, [:valued(:level, [])], [:flag(:found)])
  var outputs = machine.step([:valued(:level, map)], rules)
  if not machine.is_finished() { outputs += machine.step([], rules) }
  outputs == [:flag(:found)] and machine.is_finished()
}

// Each way that a pass can get at the map, with what it then does.
fn sources(map: Value, use: fn(Read) -> Enemy) -> List<(Text, Enemy)> {
  [
    ("a constant", use(:constant(map))),
    ("a variable", use(:variable("map"))),
    ("an input", use(:value(:level))),
    ("an input's past", use(:previous_value(:level))),
    ("a new signal", with_signals([:valued(:local, map)], use(:value(:local)))),
    ("a new signal's past", with_signals([:valued(:local, map)], use(:previous_value(:local)))),
  ]
}

type Route = directly | by_variable | by_signal | by_compute | by_computed_variable | and_sent

fn look_by(route: Route, map: Read) -> Enemy {
  match route {
    :directly => look_at(map)
    :by_variable => with_variable("own", map, look_at(:variable("own")))
    :by_signal => {
      with_signals([:valued(:relay, [])], sequence([send(:relay, map), look_at(:value(:relay))]))
    }
    :by_compute => look_at(:compute(:duplicate, [map]))
    :by_computed_variable => {
      with_variable("own", :compute(:duplicate, [map]), look_at(:variable("own")))
    }
    :and_sent => sequence([send(:relay, map), look_at(map)])
  }
}

// A copy for each read would take 320 MB.
fn try_every_way_to_read(edit checks: Checks) {
  map = map_with_target(999)
  for route in Route.all {
    for (source, look) in sources(map, it => look_by(route, it)) {
      after_a_test: Enemy = when(:absent(:local), search(look))
      program: Enemy = with_signals([:flag(:local), :valued(:relay, [])], sequence([
        pause(),
        search(look),
        after_a_test,
      ]))

      checks.run("2,000 reads of {source}, {route}", 5s, 30, () => finds_target(program, map))
    }
  }
}

fn main() {
  var checks = Checks.new()
  map = map_with_target(tiles - 1)
  searches: List<(Text, Enemy)> = [
    ("a variable", search(look_at(:variable("map")))),
    ("a constant", search(look_at(:constant(map)))),
    ("a previous value", sequence([pause(), search(look_at(:previous_value(:level)))])),
    ("an earlier instant's variable", sequence([pause(), search(look_at(:variable("map")))])),
  ]

  for (place, program) in searches {
    checks.run("40,000 reads of {place}", 20s, 100, () => finds_target(program, map))
  }

  try_every_way_to_read(edit checks)
  checks.finish()
}
