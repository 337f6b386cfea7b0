// The package's promises, tried on random programs.
import lockstep {
  Machine, abort, contender, exit, halt, parallel, race, send, sequence, suspend, trap, wait_for,
  weak_abort,
}
import ./generator { Generator }
import ./helpers { Name, Sample, attempt, start }

const programs = 20
const instants = 10

test "reordering branches and inputs changes neither the outputs nor the refusals" (seed: u32) {
  var generator = Generator.new(seed)
  for _ in 0..programs {
    program = generator.program()
    var original = start(program), reordered = start(generator.shuffled(program))
    for _ in 0..instants {
      inputs = generator.inputs()
      expect attempt(edit original, inputs)
        == attempt(edit reordered, generator.shuffled_items(inputs))

      expect original.is_finished() == reordered.is_finished()
    }
  }
}

test "what any branch sees of a signal is what the caller is told" (seed: u32) {
  var generator = Generator.new(seed)
  for _ in 0..programs {
    var machine = start(generator.program()), m = 0
    for _ in 0..instants {
      match attempt(edit machine, generator.inputs()) {
        :emitted(outputs) => {
          expect not outputs.has(:flag(if outputs.has(:flag(:x)) { :missed_x } else { :saw_x }))
          for output in outputs {
            if output is :valued(:m, value) { m = value }
            if output is :valued(:read_m, value) { expect value == m }
          }
        }
        // That would mean that two branches had read different values.
        :refused(causes) => expect not causes.has(:collision(:read_m))
      }
    }
  }
}

test "a machine that skips the refused steps behaves the same" (seed: u32) {
  var generator = Generator.new(seed)
  for _ in 0..programs {
    var machine = start(generator.program())
    var spared = copy machine
    for _ in 0..instants {
      inputs = generator.inputs()
      outcome = attempt(edit machine, inputs)
      if outcome is :emitted(_) { expect attempt(edit spared, inputs) == outcome }
    }
  }
}

// Random programs never use c, so it can preempt them from outside.
test "strong preemption silences any body, and weak preemption changes none of its work" (
  seed: u32,
) {
  var generator = Generator.new(seed)
  for _ in 0..programs {
    body = generator.program()
    exiting: Sample = trap("out", parallel([body, sequence([wait_for(:present(:c)), exit("out")])]))
    var plain = start(body), has_started = false
    var aborted = start(abort(:present(:c), body)), suspended = start(suspend(:present(:c), body))
    var weak = [start(weak_abort(:present(:c), body)), start(exiting)]
    for _ in 0..3 {
      inputs = generator.inputs()
      outcome = attempt(edit plain, inputs)
      has_started = has_started or outcome is :emitted(_)
      expect attempt(edit aborted, inputs) == outcome and attempt(edit suspended, inputs) == outcome
      for edit machine in weak { expect attempt(edit machine, inputs) == outcome }
    }

    if not has_started { continue }
    expect attempt(edit aborted, [:flag(:c)]) == :emitted([]) and aborted.is_finished()
    expect attempt(edit suspended, [:flag(:c)]) == :emitted([])
    expect suspended.is_finished() == plain.is_finished()

    outcome = attempt(edit plain, [:flag(:c)])
    for edit machine in weak {
      expect attempt(edit machine, [:flag(:c)]) == outcome
      if outcome is :emitted(_) { expect machine.is_finished() }
    }
  }
}

// Random programs never use s. Each body adds its own bit to s as it finishes, and each follow-up
// adds ten times its body's bit.
test "a race starts just the finished bodies' follow-ups, and its bodies then do nothing" (
  seed: u32,
) {
  var generator = Generator.new(seed)
  reported = helpers.outputs + [:valued(:s, 0)]
  for _ in 0..programs {
    contenders = [(Name.a, 1), (:b, 2)].map(((trigger, bit)) => {
      body: Sample =
        sequence([weak_abort(:present(trigger), generator.program()), send(:s, :constant(bit))])

      follow_up: Sample = sequence([send(:s, :constant(10 * bit)), halt()])
      contender(body, follow_up)
    })

    var racing = Machine.new(race(contenders), helpers.inputs, reported), is_won = false
    var plain = Machine.new(parallel(contenders.map(it => it.body)), helpers.inputs, reported)
    for _ in 0..instants {
      if is_won {
        expect attempt(edit racing, [:flag(:a), :flag(:b)]) == :emitted([])
        continue
      }

      inputs = generator.inputs()
      var expected = attempt(edit plain, inputs)
      if edit expected is :emitted([.., :valued(:s, bits)]) {
        bits += 10 * bits
        is_won = true
      }

      expect attempt(edit racing, inputs) == expected
    }
  }
}

// Without this, the tests above could pass on programs that are always refused, or have finished.
test "most random steps succeed, and the rest are refused in every way that a step can be" {
  var generator = Generator.new(1), successes = 0, finishes = 0, kinds = Set<Text>()
  for _ in 0..300 {
    var machine = start(generator.program())
    for _ in 0..instants {
      was_finished = machine.is_finished()
      match attempt(edit machine, generator.inputs()) {
        :emitted(_) => if not was_finished { successes += 1 }
        :refused(causes) => kinds.extend(causes.map(cause => "{cause.name}"))
      }
    }

    if machine.is_finished() { finishes += 1 }
  }

  expect successes > 300 * instants / 2
  expect finishes > 20
  expect kinds.keys().sorted() == [
    "action_refused", "collision", "instant_loop", "not_an_input", "presence_paradox",
    "tie_on_variable", "value_paradox", "wrong_type",
  ]
}
