import lockstep {
  Refusal, abort, emit, forever, halt, parallel, pause, restart_on, sequence, suspend, sustain,
  wait_for, weak_abort, when, whenever,
}
import ./helpers { Sample, play }

fn x_y_z() -> Sample { sequence([emit(:x), pause(), emit(:y), pause(), emit(:z)]) }

test "waiting ignores the first instant unless it's told not to" {
  expect play(sequence([wait_for(:present(:a)), emit(:x)]), "a - a") == "- - x end"
  expect play(sequence([wait_for(:present(:a), :this_instant), emit(:x)]), "a") == "x end"
}

test "a strong abort silences its body, and a weak one gives it a last instant" {
  expect play(abort(:present(:a), sustain(:x), emit(:z)), "a - a") == "x x z end"
  expect play(weak_abort(:present(:a), sustain(:x), emit(:z)), "a - a") == "x x x,z end"
  expect play(abort(:present(:a), sustain(:x), emit(:z), :this_instant), "a") == "z end"
  expect play(weak_abort(:present(:a), sustain(:x), emit(:z), :this_instant), "a") == "x,z end"
}

test "when a body would finish just as it's aborted, only a weak abort lets it" {
  body: Sample = sequence([pause(), emit(:x)])
  expect play(abort(:present(:a), body, emit(:z)), "- a") == "- z end"
  expect play(weak_abort(:present(:a), body, emit(:z)), "- a") == "- x end"
}

test "a handler can take time, and isn't aborted itself" {
  handler: Sample = sequence([pause(), emit(:y), pause(), emit(:z)])
  expect play(abort(:present(:a), sustain(:x), handler), "- a a -") == "x - y z end"
  expect play(weak_abort(:present(:a), sustain(:x), handler), "- a a -") == "x x y z end"
}

test "a body can abort itself weakly, but not strongly" {
  body: Sample = sequence([pause(), emit(:x), halt()])
  expect play(weak_abort(:present(:x), body), "- -") == "- x end"
  expect play(abort(:present(:x), body), "- -") fails Refusal { causes: [:presence_paradox(:x)] }
}

test "the outer of two aborts wins" {
  inner: Sample = abort(:present(:a), halt(), emit(:x))
  expect play(abort(:present(:b), inner, emit(:y)), "- a,b") == "- y end"
}

test "a weakly aborted pass and the next one can share an instant" {
  expect play(forever(weak_abort(:present(:a), x_y_z())), "- a - -") == "x x,y y x,z"
}

test "a suspended body picks up where it was" {
  expect play(suspend(:present(:a), x_y_z()), "a a - a a -") == "x - y - - z end"
  expect play(suspend(:present(:a), x_y_z(), :this_instant), "a a - a -") == "- - x - y"
}

test "a suspended body misses its signals, but can be aborted from outside" {
  frozen: Sample = suspend(:present(:a), sequence([wait_for(:present(:b)), emit(:x)]))
  expect play(frozen, "- a,b - b") == "- - - x end"
  expect play(abort(:present(:c), frozen, emit(:y)), "- a a,c") == "- - y end"
}

test "a body can't suspend itself" {
  expect play(suspend(:present(:x), sustain(:x)), "- -") fails Refusal {
    causes: [:presence_paradox(:x)],
  }
}

test "an output can suspend a branch beside its emitter" {
  blocker: Sample = forever(sequence([when(:present(:a), emit(:x)), pause()]))
  expect play(parallel([suspend(:present(:x), sustain(:y)), blocker]), "- a -") == "y x y"
}

test "whenever restarts its body at each trigger" {
  expect play(whenever(:present(:a), x_y_z()), "a a - a - - - a") == "- x y x y z - x"
}

// This is the classic example of the Esterel language, known as ABRO.
test "x is emitted once a and b have both come, and c starts it over" {
  both: Sample = parallel([wait_for(:present(:a)), wait_for(:present(:b))])
  program: Sample = restart_on(:present(:c), sequence([both, emit(:x)]))
  expect play(program, "- a - b a,b c a,b c a b,c b a") == "- - - x - - x - - - - x"
}
