import lockstep { Refusal, emit, forever, parallel, pause, sequence, sustain, when }
import ./helpers { Sample, play, start }

// The test that calls this runs once with the branches in each order.
fn either_order(first: Sample, second: Sample) -> Sample {
  parallel(if each(true, false) { [first, second] } else { [second, first] })
}

test "branches run in lockstep, and finish when the last one does" {
  both = either_order(sequence([pause(), emit(:x)]), sequence([pause(), pause(), emit(:y)]))
  expect play(sequence([both, emit(:z)]), "- - -") == "- x y,z end"
  expect play(sequence([parallel([]), emit(:z)]), "-") == "z end"
}

test "a test sees an emission from any branch" {
  program = either_order(when(:present(:x), emit(:y), emit(:z)), when(:present(:a), emit(:x)))
  expect play(program, "a") == "x,y end"
  expect play(program, "-") == "z end"
}

test "two branches can talk back and forth within an instant" {
  asker: Sample = sequence([emit(:x), when(:present(:y), emit(:z))])
  expect play(either_order(asker, when(:present(:x), emit(:y))), "-") == "x,y,z end"
}

test "a signal isn't absent until its last emitter is ruled out" {
  program = either_order(when(:absent(:y), emit(:z)), when(:absent(:x), emit(:y)))
  expect play(program, "-") == "y end"
}

test "a branch that is sure to pause rules out what follows the parallel" {
  expect play(sequence([either_order(when(:absent(:x), emit(:y)), pause()), emit(:x)]), "- -")
    == "y x end"
}

test "one part can settle a condition while another is still unknown" {
  expect play(when(:any_of([:present(:x), :present(:a)]), emit(:x)), "a") == "x end"
  expect play(when(:all_of([:present(:x), :present(:a)]), pause(), emit(:x)), "-") == "x end"
}

test "a paradox names the signals on its cycle, and not those that wait for it" {
  cycle = either_order(when(:present(:x), emit(:y)), when(:absent(:y), emit(:x)))
  expect play(
    either_order(cycle, when(:present(:x), when(:present(:z), emit(:z)))),
    "-",
  ) fails Refusal { causes: [:presence_paradox(:x), :presence_paradox(:y)] }
}

test "a cycle is allowed in the instants when an input breaks it" {
  x_to_y: Sample = when(:all_of([:present(:a), :absent(:x)]), emit(:y))
  y_to_x: Sample = when(:all_of([:present(:b), :absent(:y)]), emit(:x))
  var machine = start(forever(sequence([either_order(x_to_y, y_to_x), pause()])))
  expect machine.step([:flag(:a)]) == [:flag(:y)]
  expect machine.step([:flag(:a), :flag(:b)]) fails Refusal { .. }
  expect machine.step([:flag(:b)]) == [:flag(:x)]
}

test "every cause is reported, and no branch moves on" {
  stuck = either_order(when(:absent(:x), emit(:x)), forever(emit(:y)))
  counter: Sample = sequence([pause(), emit(:z), pause(), sustain(:y)])
  var machine = start(either_order(counter, sequence([pause(), when(:present(:a), stuck)])))
  expect machine.step([]) == []
  expect machine.step([:flag(:a)]) fails Refusal {
    causes: [:instant_loop(""), :presence_paradox(:x)],
  }

  expect machine.step([]) == [:flag(:z)]
}
