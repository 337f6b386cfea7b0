// However a step gets to a repeat's passes, they have to do just what they would if written out.
import lockstep { Abort, Contender, Rules }
import ./generator { Generator }
import ./helpers { Name, Sample, attempt, rules, start }

fn unrolled(program: Sample) -> Sample {
  match program {
    :repeat(count, body) => :sequence(List.filled(count, unrolled(body)))
    :pause | :emit(_) | :send(_, _) | :exit(_) | :assign(_, _) => program
    :sequence(steps) => :sequence(steps.map(unrolled))
    :parallel(branches) => :parallel(branches.map(unrolled))
    :race(contenders) => :race(contenders.map(it => {
      Contender { body: unrolled(it.body), follow_up: unrolled(it.follow_up) }
    }))
    :when(condition, then, otherwise) => :when(condition, unrolled(then), unrolled(otherwise))
    :forever(body, name) => :forever(unrolled(body), name)
    :abort(abort) =>
      :abort(Abort { ..abort, body: unrolled(abort.body), handler: unrolled(abort.handler) })
    :suspend(condition, body) => :suspend(condition, unrolled(body))
    :trap(label, body) => :trap(label, unrolled(body))
    :with_signals(signals, body) => :with_signals(signals, unrolled(body))
    :with_variable(name, initial, body) => :with_variable(name, initial, unrolled(body))
  }
}

// The order of the values shows in the result, as it can in a sum of floats.
fn merge_in_order(_name: Name, a: Int, b: Int) -> Int? { (3 * a + b) % 97 }

test "a repeat does what its passes would in a sequence, down to the order of a merge" (seed: u32) {
  var generator = Generator.new(seed)
  in_order = Rules { ..rules(), merge: merge_in_order }
  for _ in 0..20 {
    program = generator.looping_program()
    var looping = start(program), written_out = start(unrolled(program))
    for _ in 0..4 {
      inputs = generator.inputs()
      expect attempt(edit looping, inputs, in_order) == attempt(edit written_out, inputs, in_order)
    }
  }
}
