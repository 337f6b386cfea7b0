// A step's memory mustn't grow with a value's size times the number of times that it's read.
import lockstep {
  Expression, Machine, Program, Rules, Signal, assign, emit, exit, pause, repeat, sequence, trap,
  when, with_variable,
}
import ./budget { Checks }

// A small number is a list of one.
type Value = List<Int>
type Name = level | found
type Action = next | is_target
type Enemy = Program<Name, Value, Action>
type Read = Expression<Name, Value, Action>

const tiles = 40_000

fn compute(action: Action, arguments: [Value]) -> Value? {
  match action {
    :next => [arguments[0][0] + 1]
    :is_target => none
  }
}

fn decide(_action: Action, arguments: [Value]) -> Bool? { arguments[0][arguments[1][0]] == 1 }

fn map_with_target(target: Int) -> Value {
  List.filled_by(tiles, at => if at == target { 1 } else { 0 })
}

fn look_at(map: Read) -> Enemy {
  when(:decide(:is_target, [map, :variable("at")]), exit("done"))
}

// Tries one tile in each pass.
fn search(look: Enemy) -> Enemy {
  pass: Enemy = sequence([look, assign("at", :compute(:next, [:variable("at")]))])
  sequence([with_variable("at", :constant([0]), trap("done", repeat(tiles, pass))), emit(:found)])
}

// Supplies the map, which is put in a variable, and steps until the program finishes.
fn finds_target(body: Enemy, map: Value) -> Bool {
  program: Enemy = with_variable("map", :value(:level), body)
  rules = Rules<Name, Value, Action> { compute, decide }
  var machine = Machine.new(program, [:valued(:level, [])], [:flag(:found)])
  var outputs = machine.step([:valued(:level, map)], rules)
  if not machine.is_finished() { outputs += machine.step([], rules) }
  outputs == [:flag(:found)] and machine.is_finished()
}

fn main() {
  var checks = Checks.new()
  map = map_with_target(tiles - 1)
  searches: List<(Text, Enemy)> = [
    ("a variable", search(look_at(:variable("map")))),
    ("a constant", search(look_at(:constant(map)))),
    ("a previous value", sequence([pause(), search(look_at(:previous_value(:level)))])),
    ("an earlier instant's variable", sequence([pause(), search(look_at(:variable("map")))])),
  ]

  for (place, program) in searches {
    checks.run("40,000 reads of {place}", 20s, 100, () => finds_target(program, map))
  }

  checks.finish()
}
