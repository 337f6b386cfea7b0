// Compares the engine with the interpreter in model.tests, on random programs.
import lockstep { Machine }
import ./generator { Generator }
import ./helpers { attempt, inputs, outputs, rules, start }
import ./model { Model }
import ./patches { patched, patched_signals }

test "the engine agrees with the model on random programs" (seed: u32) {
  var generator = Generator.new(seed)
  for _ in 0..10 {
    (program, longhand) = generator.program_in_both_forms()
    var machine = start(program), model = Model.new(longhand)
    for _ in 0..8 {
      supplied = generator.inputs()
      expect attempt(edit machine, supplied) == model.step(supplied)
      expect machine.is_finished() == model.is_finished
    }
  }
}

// The model needs no snapshot, since a patch applies to the program that remains.
test "it agrees after a save is restored into a retuned program" (seed: u32) {
  var generator = Generator.new(seed)
  for round in 0..10 {
    (program, longhand) = generator.program_in_both_forms()
    var machine = start(program), model = Model.new(longhand)
    for instant in 0..8 {
      if instant == round / 2 {
        passes = round % 5 - 2
        snapshot = machine.snapshot()
        machine =
          Machine.new(patched(program, passes), patched_signals(inputs), patched_signals(outputs))
        machine.restore(snapshot, rules())
        model.remaining = patched(model.remaining, passes)
      }

      supplied = generator.inputs()
      expect attempt(edit machine, supplied) == model.step(supplied)
      expect machine.is_finished() == model.is_finished
    }
  }
}
