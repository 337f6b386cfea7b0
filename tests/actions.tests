import lockstep {
  Refusal, abort, emit, forever, halt, nothing, parallel, pause, send, sequence, wait_for,
  weak_abort, when,
}
import ./helpers { Sample, play, start }

// Sends n=8, n=9 and so on.
fn counter() -> Sample {
  forever(sequence([send(:n, :compute(:add, [:previous_value(:n), :constant(1)])), pause()]))
}

test "an action gets its arguments in order" {
  sum: Sample = send(:m, :compute(:divide, [:compute(:add, [:value(:i), :value(:n)]), :value(:i)]))
  expect play(parallel([sum, counter()]), "i=2") == "m=5,n=8"
}

test "a condition can test values" {
  alarm: Sample = sequence([wait_for(:decide(:above(9), [:value(:n)])), emit(:x)])
  expect play(parallel([alarm, counter()]), "- - - -") == "n=8 n=9 x,n=10 n=11"
}

test "a body can stop on a value that it sends itself, if the abort is weak" {
  expect play(weak_abort(:decide(:above(8), [:value(:n)]), counter()), "- -") == "n=8 n=9 end"
  expect play(abort(:decide(:above(8), [:value(:n)]), counter()), "- -") fails Refusal {
    causes: [:value_paradox(:n)],
  }
}

test "a decision can rule out an emitter" {
  program: Sample =
    parallel([when(:absent(:x), emit(:y)), when(:decide(:above(7), [:value(:n)]), emit(:x))])

  expect play(program, "-") == "y end"
}

test "an action isn't called on a path that turns out not to be taken" {
  crash: Sample = send(:m, :compute(:crash, []))
  expect play(parallel([when(:absent(:x), crash), when(:absent(:y), emit(:x))]), "-") == "x end"
}

test "an action can refuse, and what waits for it isn't blamed" {
  program: Sample = parallel([
    send(:m, :compute(:divide, [:constant(6), :value(:i)])),
    when(:decide(:above(2), [:value(:m)]), emit(:x)),
  ])

  expect play(program, "i=2") == "x,m=3 end"
  expect play(program, "i=0") fails Refusal { causes: [:action_refused(:divide)] }
  expect play(when(:any_of([:present(:a), :decide(:add, [])]), halt()), "a") fails Refusal {
    causes: [:action_refused(:add)],
  }
}

test "an action can be given a signal's old value in a step that has an endless loop" {
  sender: Sample = send(:m, :constant(4))
  divider: Sample = send(:n, :compute(:divide, [:constant(12), :value(:m)]))
  expect play(parallel(each([sender, divider], [divider, sender])), "-") == "m=4,n=3 end"

  stuck: Sample = sequence([forever(nothing(), "count"), sender])
  expect play(parallel(each([stuck, divider], [divider, stuck])), "-") fails Refusal {
    causes: [:action_refused(:divide), :instant_loop("count")],
  }
}

test "without rules, every action is refused" {
  var machine = start(parallel([counter(), when(:decide(:above(1), [:value(:i)]), halt())]))
  expect machine.step([]) fails Refusal {
    causes: [:action_refused(:above(1)), :action_refused(:add)],
  }
}
