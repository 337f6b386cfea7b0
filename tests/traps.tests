import lockstep {
  emit, exit, forever, halt, parallel, pause, sequence, sustain, trap, wait_for, weak_abort, when,
}
import ./helpers { Sample, play, start }

test "an exit skips the rest of its trap" {
  body: Sample = sequence([when(:present(:a), exit("out")), emit(:x)])
  expect play(sequence([trap("out", body), emit(:y)]), "a") == "y end"
  expect play(sequence([trap("out", body), emit(:y)]), "-") == "x,y end"
}

test "the other branches finish their instant, and are then dropped" {
  leaver: Sample = sequence([wait_for(:present(:a)), exit("out")])
  expect play(sequence([trap("out", parallel([leaver, sustain(:x)])), sustain(:y)]), "- a -")
    == "x x,y y"
}

test "the outer trap wins" {
  inner: Sample = trap("inner", parallel([exit("inner"), when(:present(:a), exit("outer"))]))
  program: Sample = sequence([trap("outer", sequence([inner, emit(:x)])), emit(:y)])
  expect play(program, "-") == "x,y end"
  expect play(program, "a") == "y end"
}

test "a label means the nearest trap that has it" {
  expect play(trap("out", sequence([trap("out", exit("out")), emit(:x)])), "-") == "x end"
}

test "a loop that is left in its first instant isn't an instant loop" {
  expect play(trap("out", forever(sequence([emit(:x), exit("out")]))), "-") == "x end"
}

test "an exit beats a weak abort in the same instant" {
  body: Sample = weak_abort(:present(:a), sequence([pause(), exit("out")]), emit(:x))
  expect play(trap("out", body), "- a") == "- - end"
}

test "a branch that is sure to exit rules out what follows the parallel" {
  branches: Sample = parallel([when(:absent(:x), emit(:y), halt()), exit("out")])
  expect play(trap("out", sequence([branches, emit(:x)])), "-") == "y end"
}

test "an exit has to be inside its trap" {
  expect start(sequence([trap("out", pause()), exit("out")])) fails :exit_outside_trap("out")
}
