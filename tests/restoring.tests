// Restoring a snapshot into the program that it came from.
import lockstep {
  Machine, Program, emit, forever, pause, send, sequence, suspend, when, with_signals,
}
import ./generator { Generator }
import ./helpers { Motor, Sample, after, attempt, play_on, restored, resume, rules, start }

test "inputs keep their previous instant" {
  body: Sample =
    sequence([when(:was_present(:a), emit(:x)), send(:m, :previous_value(:i)), pause()])
  var saved = start(forever(body))
  expect play_on(edit saved, "a,i=7") == "m=0"
  expect resume(forever(body), saved, "- -") == "x,m=7 m=7"
}

fn frozen_flag() -> Sample {
  body: Sample = sequence([emit(:y), pause(), when(:was_present(:y), emit(:x))])
  suspend(:present(:a), with_signals([:flag(:y)], body))
}

test "a frozen body keeps its place, and its signals' previous instant" {
  expect resume(frozen_flag(), after(frozen_flag(), "- a"), "-") == "x end"
}

test "a finished machine is restored as finished, and an unstarted one starts again" {
  var machine = restored(frozen_flag(), after(frozen_flag(), "- a -"))
  expect machine.is_finished()
  expect play_on(edit machine, "- -") == "- - end"

  machine.restore(start(frozen_flag()).snapshot())
  expect not machine.is_finished()
  expect play_on(edit machine, "- -") == "- x end"
}

test "a restore leaves the machine's copies alone" {
  program: Sample = sequence([emit(:x), pause(), emit(:y), pause(), emit(:z)])
  var machine = after(program, "-")
  var twin = copy machine
  machine.restore(after(program, "- -").snapshot())
  expect play_on(edit machine, "-") == "z end" and play_on(edit twin, "-") == "y"
}

// One machine is restored before every step, over whatever an unrelated run has left in it. The
// other is restored once, and runs on from there.
test "a restored machine does just what the saved one would have" (seed: u32) {
  var generator = Generator.new(seed)
  for _ in 0..10 {
    program = generator.program()
    var saved = start(program), used = start(program), fresh = start(program)
    for instant in 0..12 {
      _ = attempt(edit used, generator.inputs())
      used.restore(saved.snapshot(), rules())
      if instant % 6 == 2 { fresh = restored(program, saved) }
      expect used.snapshot() == saved.snapshot() and used.is_finished() == saved.is_finished()

      inputs = generator.inputs()
      outcome = attempt(edit saved, inputs)
      expect attempt(edit used, inputs) == outcome and attempt(edit fresh, inputs) == outcome
      expect used.snapshot() == saved.snapshot() and fresh.snapshot() == saved.snapshot()
    }
  }
}

fn motors(first: Int, second: Int, local: Int) -> Machine<Motor, Int, Text> {
  program: Program<Motor, Int, Text> = with_signals([:flag(Motor { number: local })], pause())
  Machine.new(program, [], [:flag(Motor { number: first }), :flag(Motor { number: second })])
}

test "outputs and live signals are told apart, even if they print alike" {
  var saved = motors(1, 2, 3), swapped = motors(2, 1, 3), renamed = motors(1, 2, 4)
  expect swapped.restore(saved.snapshot()) fails :different_program
  _ = saved.step([])
  expect swapped.restore(saved.snapshot()) fails :different_program
  expect renamed.restore(saved.snapshot()) fails :different_program
}
