// A `repeat` with a very large count is how a program loops on data within one instant, so the
// passes that never run mustn't cost anything.
import lockstep {
  Condition, Refusal, emit, exit, forever, nothing, parallel, pause, repeat, send, sequence, trap,
  wait_for, when, with_variable,
}
import ./helpers { Action, Name, Sample, increase, play }

const plenty = 1_000_000_000_000

fn is_above(limit: Int) -> Condition<Name, Int, Action> {
  :decide(:above(limit), [:variable("count")])
}

// Adds one to `count` until it's above the limit, and then sends it as m.
fn count_past(limit: Int) -> Sample {
  body: Sample = sequence([increase(), when(is_above(limit), exit("done"))])
  sequence([trap("done", repeat(plenty, body)), send(:m, :variable("count"))])
}

test "a repeat can loop on a value that another branch sends" {
  counter: Sample = with_variable("count", :value(:n), count_past(90))
  expect play(parallel([counter, send(:n, :constant(3))]), "-") == "m=91,n=3 end"
}

test "a repeat costs nothing while the program waits for a signal of its own to start it" {
  counter: Sample = with_variable("count", :constant(0), count_past(4))
  starter: Sample = sequence([wait_for(:present(:a)), emit(:x)])
  expect play(parallel([sequence([wait_for(:present(:x)), counter]), starter]), "- - a")
    == "- - x,m=5 end"
}

test "each pass of a long repeat can test a signal before it pauses" {
  expect play(repeat(plenty, when(:absent(:y), sequence([emit(:x), pause()]))), "- -") == "x x"
}

test "a refusal or a paradox in a long repeat is reported" {
  expect play(repeat(plenty, send(:m, :constant(-1))), "-") fails Refusal {
    causes: [:wrong_type(:m)],
  }

  expect play(repeat(plenty, when(:absent(:x), emit(:x))), "-") fails Refusal {
    causes: [:presence_paradox(:x)],
  }
}

// The pass that gets stuck waits for x. The next might test y, and the one after that might emit x.
test "a paradox is blamed on a signal that only later passes would test" {
  stuck_at = each(1..10)
  body: Sample = sequence([
    increase(),
    when(
      is_above(stuck_at),
      sequence([emit(:x), when(:present(:y), nothing())]),
      when(is_above(stuck_at - 1), when(:present(:x), nothing())),
    ),
  ])

  looping: Sample = with_variable("count", :value(:n), repeat(plenty, body))
  program: Sample = parallel([looping, send(:n, :constant(0)), when(:present(:x), emit(:y))])
  expect play(program, "-") fails Refusal { causes: [:presence_paradox(:x), :presence_paradox(:y)] }
}

test "a repeat makes all its passes before anything after it runs, or its signals are read" {
  count = each(0..40)
  ones: Sample = when(:absent(:x), repeat(count, send(:m, :constant(1))))
  early: Sample =
    when(:decide(:above(count - 1), [:value(:m)]), emit(:y), send(:n, :compute(:crash, [])))
  expect play(parallel([sequence([ones, emit(:z)]), early]), "-")
    == if count == 0 { "y,z end" } else { "y,z,m={count} end" }
}

test "an endless loop stops a long repeat, and the causes that were met by then are all listed" {
  late_fault: Sample = sequence([repeat(1000, nothing()), send(:m, :constant(-1))])
  var branches: List<Sample> = [
    repeat(plenty, emit(:y)),
    forever(nothing(), "slip"),
    when(:present(:y), when(:absent(:x), emit(:x))),
    late_fault,
  ]

  if each(true, false) { branches.reverse() }
  expect play(parallel(branches), "-") fails Refusal {
    causes: [:wrong_type(:m), :instant_loop("slip"), :presence_paradox(:x)],
  }
}

test "what only waits for a repeat that was stopped isn't blamed" {
  looping: Sample = sequence([repeat(5000, nothing()), emit(:x)])
  program: Sample = parallel([looping, when(:present(:x), emit(:x))])
  expect play(program, "-") == "x end"
  expect play(parallel([program, forever(nothing(), "slip")]), "-") fails Refusal {
    causes: [:instant_loop("slip")],
  }
}

test "no other cause stops a long repeat" {
  late_fault: Sample = sequence([repeat(5000, nothing()), send(:n, :constant(-1))])
  expect play(parallel([send(:m, :constant(-1)), late_fault]), "-") fails Refusal {
    causes: [:wrong_type(:m), :wrong_type(:n)],
  }
}

test "a refusal for too many passes gives the limit" {
  refusal = Refusal<Name, Action> { causes: [:too_many_passes] }
  expect "{refusal}" == "repeats would start more than 1,000,000 passes"
}

test "a pass can hold an emitter that was ruled out before the pass started" {
  relay: Sample = lockstep.with_signals([:flag(:s)], parallel([
    when(:present(:y), emit(:s)),
    when(:present(:s), each(emit(:x), send(:m, :constant(1)))),
  ]))

  looping: Sample = when(:all_of([:absent(:x), :absent(:m)]), repeat(5, relay))
  expect play(sequence([looping, emit(:z)]), "-") == "z end"
}

// Each pass waits for x, which is only absent because no later pass can exit or pause.
test "a repeat's ways to end are ruled out while its passes are still waiting" {
  ending: Sample = each(exit("out"), pause())
  pass: Sample = sequence([when(:present(:y), ending), when(:absent(:x), emit(:z))])
  looping: Sample = lockstep.weak_abort(:absent(:a), repeat(5, pass), exit("out"), :this_instant)
  left_early: Sample = trap("out", sequence([looping, exit("done")]))
  expect play(trap("done", sequence([left_early, emit(:x)])), "-") == "z end"
}

// The main loop leaves n's scope and enters it again in one instant, with a repeat in each visit.
test "a pass that starts late uses the signals of its own visit to each scope" {
  var ones: Sample = when(:absent(:x), repeat(3, send(:n, :constant(1))))
  for _ in 0..each(0..3) { ones = lockstep.with_signals([:flag(:s)], ones) }
  entering: Sample = sequence([ones, send(:m, :value(:n))])
  leaving: Sample = sequence([ones, ones, send(:single, :value(:n))])
  visit: Sample = lockstep.with_signals([:valued(:n, 0)], sequence([entering, pause(), leaving]))
  expect play(forever(visit), "- - -") == "m=3 m=3,single=6 m=3,single=6"
}
