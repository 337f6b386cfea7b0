import lockstep {
  Refusal, emit, forever, parallel, pause, sequence, suspend, sustain, when, with_signals,
}
import ./helpers { Sample, each_instant, play, start }

fn with_s(body: Sample) -> Sample { with_signals([:flag(:s)], body) }

test "a local signal joins branches, and isn't an output" {
  expect play(with_s(parallel([when(:present(:s), emit(:x)), emit(:s)])), "-") == "x end"
}

test "a local signal hides an input or an output, only inside its scope" {
  hidden: Sample = with_signals([:flag(:a), :flag(:x)], when(:absent(:a), emit(:x), emit(:y)))
  expect play(sequence([hidden, when(:present(:a), emit(:z))]), "a") == "z end"
  expect play(with_signals([:flag(:a)], sequence([emit(:a), when(:present(:a), emit(:x))])), "-")
    == "x end"
}

test "two copies of a scope don't share its signals" {
  expect play(parallel([with_s(emit(:s)), with_s(when(:absent(:s), emit(:x)))]), "-") == "x end"
}

test "a pass of a loop doesn't see what the pass before it emitted in the same instant" {
  body: Sample = sequence([when(:present(:s), emit(:x), emit(:y)), pause(), emit(:s)])
  expect play(forever(with_s(body)), "- - -") == "y y y"
}

test "a scope that hasn't been reached yet can still rule out an emitter" {
  program: Sample = when(:absent(:x), with_s(when(:present(:s), emit(:x), emit(:y))))
  expect play(program, "-") == "y end"
}

test "a paradox in a scope is reported" {
  expect play(with_s(when(:absent(:s), emit(:s))), "-") fails Refusal {
    causes: [:presence_paradox(:s)],
  }
}

test "a local signal can't be used outside its scope, or declared twice in it" {
  expect start(sequence([with_s(pause()), emit(:s)])) fails :undeclared_signal(:s)
  expect start(with_signals([:flag(:s), :flag(:s)], pause())) fails :declared_twice(:s)
}

test "looking at the previous instant is never a paradox" {
  expect play(each_instant(when(:was_present(:a), emit(:x))), "a - - a a -") == "- x - - x x"
  expect play(each_instant(when(:was_present(:x), emit(:y), emit(:x))), "- - -") == "x y x"
}

test "a new scope has no past" {
  body: Sample = sequence([when(:was_present(:s), emit(:x)), emit(:s), pause()])
  expect play(forever(with_s(body)), "- - -") == "- - -"
  expect play(with_s(forever(body)), "- - -") == "- x x"
}

test "time stands still for a suspended scope's signals, but not for those outside it" {
  body: Sample = parallel([sustain(:s), each_instant(when(:was_present(:s), emit(:x)))])
  expect play(suspend(:present(:a), with_s(body)), "- a -") == "- - x"
  expect play(with_s(suspend(:present(:a), body)), "- a -") == "- - -"
}
