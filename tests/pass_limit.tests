// Which passes count toward a step's limit, and what a refusal for too many of them hides.
import lockstep {
  Refusal, Signal, abort, contender, emit, nothing, parallel, pause, race, repeat, send, sequence,
  weak_abort, when,
}
import ../engine/code { Code }
import ../engine/instant as engine
import ../engine/memory { Memory }
import ./generator { Generator }
import ./helpers {
  Action, Name, Outcome, Sample, after, inputs, outputs, play, play_on, restored, resume, rules,
}
import ./model { Model }

fn empty_repeat(count: Size) -> Sample { repeat(count, nothing()) }

fn pausing_without_a(count: Size) -> Sample {
  sequence([repeat(count, when(:absent(:a), pause())), emit(:x)])
}

test "the passes that started before a save don't count" {
  saved = after(pausing_without_a(5), "- - -")
  expect resume(pausing_without_a(1_000_003), saved, "a") == "x end"

  var machine = restored(pausing_without_a(1_000_004), saved)
  expect play_on(edit machine, "a") fails Refusal { causes: [:too_many_passes] }
  expect play_on(edit machine, "- a") == "- x end"
}

test "the passes of a body that loses a race or is weakly aborted count, unlike a silenced one's" {
  body: Sample = sequence([empty_repeat(1_000_001), pause()])
  expect play(race([contender(body), contender(nothing())]), "-") fails Refusal {
    causes: [:too_many_passes],
  }

  expect play(weak_abort(:present(:a), body, emit(:x), :this_instant), "a") fails Refusal {
    causes: [:too_many_passes],
  }

  expect play(abort(:present(:a), body, emit(:x), :this_instant), "a") == "x end"
}

fn beside_other_causes(count: Size, is_reversed: Bool) -> Sample {
  branches: List<Sample> = [
    empty_repeat(count),
    when(:absent(:x), emit(:x)),
    send(:m, :constant(-1)),
  ]
  parallel(if is_reversed { branches.reversed() } else { branches })
}

test "too many passes hide the program's other causes, and a bad input hides them all" {
  is_reversed = each(false, true)
  beyond = beside_other_causes(1_000_001, is_reversed)
  within = beside_other_causes(1_000_000, is_reversed)
  expect play(beyond, "-") fails Refusal { causes: [:too_many_passes] }
  expect play(within, "-") fails Refusal { causes: [:wrong_type(:m), :presence_paradox(:x)] }
  for program in [beyond, within] {
    expect play(program, "y") fails Refusal { causes: [:not_an_input(:y)] }
  }
}

// A machine whose limit on passes is low enough for small programs to reach.
type Limited { code: Code<Name, Int, Action>, memory: Memory<Int>, pass_limit: Size }

fn Limited.new(program: Sample, pass_limit: Size) -> Limited {
  compiled = Code.new(program, inputs, outputs)
  Limited { code: compiled, memory: Memory<Int>.new(compiled), pass_limit }
}

fn Limited.step(edit self, supplied: [Signal<Name, Int>]) -> Outcome {
  reaction = engine.react(@code, @memory, supplied, rules(), @pass_limit) catch refusal {
    return :refused(refusal.causes)
  }

  for change in reaction.changes { @memory.apply(change) }
  :emitted(reaction.outputs)
}

// At so low a limit, a step with an endless loop stops its repeats after a pass or two.
fn is_cut_short(outcome: Outcome, in_full: Outcome) -> Bool {
  outcome is :refused(causes)
    and in_full is :refused(all)
    and causes.any(cause => cause is :instant_loop(_))
    and causes.all(cause => all.has(cause))
}

test "the model agrees on which steps have too many passes, in any order of branches" (seed: u32) {
  var generator = Generator.new(seed)
  for round in 0..24 {
    // The highest limit is seldom reached, but still has the repeats take turns.
    pass_limit = if round < 16 { round } else { 999 }
    program = if round < 20 {
      generator.looping_program()
    } else {
      generator.program_in_both_forms().1
    }

    var machine = Limited.new(program, pass_limit), model = Model.new(program, pass_limit)
    var reordered = Limited.new(generator.shuffled(program), pass_limit)
    for _ in 0..3 {
      supplied = generator.inputs()
      outcome = machine.step(supplied)
      expect reordered.step(supplied) == outcome
      var unlimited = Model { ..model, pass_limit: 1_000_000 }
      if outcome != model.step(supplied) { expect is_cut_short(outcome, unlimited.step(supplied)) }
    }
  }
}
