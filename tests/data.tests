// Programs, machines and failures are all plain values.
import json { Json }
import lockstep {
  Machine, Mistake, Program, Refusal, abort, contender, emit, nothing, parallel, pause, race,
  sequence, when,
}
import ./generator { Generator }
import ./helpers { Action, Motor, Name, Sample, start }

data SavedProgram is Json { program: Sample }

test "a program can be written as JSON and read back" (seed: u32) {
  var generator = Generator.new(seed)
  saved = SavedProgram { program: generator.program() }
  expect json.decode<SavedProgram>(json.encode_deep(saved)) == saved
}

fn nested(depth: Size, wrap: fn(Sample) -> Sample) -> SavedProgram {
  var program: Sample = pause()
  for _ in 0..depth { program = wrap(program) }
  SavedProgram { program }
}

fn in_abort(body: Sample) -> Sample { abort(:present(:a), body) }
fn after_race(follow_up: Sample) -> Sample { race([contender(nothing(), follow_up)]) }

test "JSON has room for 127 nested aborts or races" {
  deepest = each(nested(127, in_abort), nested(127, after_race))
  expect json.decode<SavedProgram>(json.encode_deep(deepest)) == deepest
  expect json.encode_deep(nested(128, in_abort)) fails TooDeep { .. }
  expect json.encode_deep(nested(128, after_race)) fails TooDeep { .. }
}

test "a copy of a machine runs on by itself" {
  var machine = start(sequence([pause(), emit(:x), pause(), emit(:y)]))
  expect machine.step([]) == []
  var earlier = copy machine
  expect machine.step([]) == [:flag(:x)] and machine.step([]) == [:flag(:y)]
  expect machine.is_finished() and not earlier.is_finished()
  expect earlier.step([]) == [:flag(:x)]
}

test "failures read as sentences" {
  mistake: Mistake<Name> = :emits_input(:a)
  expect "{mistake}" == "a is an input, so the program can't emit it"

  refusal = Refusal<Name, Action> { causes: [:instant_loop("poll"), :presence_paradox(:x)] }
  expect "{refusal}"
    == "the loop poll would restart without pausing; whether x is present depends on itself"

  tie = Refusal<Name, Action> { causes: [:tie_on_variable("score")] }
  expect "{tie}" == "a race was tied, and the follow-ups share the variable score"

  refusals: List<lockstep.RestoreRefusal<Name>> = [:different_program, :damaged, :wrong_type(:m)]
  expect refusals.map(each_one => "{each_one}") == [
    "the snapshot is from a different program",
    "the snapshot is damaged",
    "the saved or initial value of m is of the wrong type",
  ]
}

fn ask_about(number: Int) -> Program<Name, Int, Motor> {
  when(:decide(Motor { number }, []), pause())
}

test "each cause is reported once, even if two have the same message" {
  var machine = Machine.new(parallel([ask_about(1), ask_about(2), ask_about(1)]), [], [])
  expect machine.step([]) fails Refusal {
    causes: [:action_refused(Motor { number: 1 }), :action_refused(Motor { number: 2 })],
  }
}
