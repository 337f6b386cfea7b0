import lockstep {
  Expression, assign, emit, exit, forever, halt, parallel, pause, repeat, send, sequence, trap,
  weak_abort, when, with_variable,
}
import ./helpers { Action, Name, Sample, increase, play, start }

fn with_count(body: Sample) -> Sample { with_variable("count", :constant(0), body) }
fn show_count() -> Sample { send(:m, :variable("count")) }

test "a variable changes at once, and lasts from one instant to the next" {
  body: Sample = forever(sequence([increase(), increase(), show_count(), pause()]))
  expect play(with_count(body), "- - -") == "m=2 m=4 m=6"
}

test "each branch has its own variable" {
  twice: Sample = with_count(forever(sequence([increase(:value(:i)), show_count(), pause()])))
  expect play(parallel([twice, twice]), "i=1 i=10") == "m=2 m=22"
}

test "a variable starts afresh, even in the instant when its last pass ends" {
  body: Sample =
    sequence([increase(), send(:n, :variable("count")), pause(), increase(), show_count()])
  expect play(forever(with_count(body)), "- - -") == "n=1 m=2,n=1 m=2,n=1"
}

test "an inner variable hides an outer one, and can start from it" {
  inner: Sample =
    with_variable("count", :variable("count"), sequence([increase(), send(:n, :variable("count"))]))
  expect play(with_count(sequence([increase(), inner, show_count()])), "-") == "m=1,n=2 end"
}

test "what a branch assigns is seen after the parallel, even if it had to wait" {
  slow: Sample = when(:absent(:x), increase(:value(:n)))
  branches: Sample = trap("out", parallel([exit("out"), slow]))
  expect play(with_count(sequence([branches, show_count()])), "-") == "m=7 end"
}

test "branches can share a variable only if none of them assigns it" {
  expect play(with_count(sequence([increase(), parallel([show_count(), show_count()])])), "-")
    == "m=2 end"

  writer: Sample = parallel([halt(), assign("count", :constant(1))])
  other: Sample = each(show_count(), writer, when(:decide(:above(0), [:variable("count")]), halt()))
  branches: List<Sample> = if each(true, false) { [writer, other] } else { [other, writer] }
  expect start(with_count(parallel(branches))) fails :shared_variable("count")
}

test "a variable can't be used outside its scope" {
  expect start(sequence([with_count(pause()), increase()])) fails :undeclared_variable("count")
  expect start(with_variable("count", :variable("count"), pause())) fails :undeclared_variable(
    "count"
  )
}

test "a weak abort sees the value from before its body runs" {
  body: Sample = forever(sequence([increase(), send(:n, :constant(0)), show_count(), pause()]))
  total: Expression<Name, Int, Action> = :compute(:add, [:value(:n), :variable("count")])
  expect play(with_count(weak_abort(:decide(:above(1), [total]), body)), "- - -")
    == "m=1,n=0 m=2,n=0 m=3,n=0 end"
}

test "repeat can loop on a variable within one instant" {
  body: Sample =
    sequence([increase(), when(:decide(:above(4), [:variable("count")]), exit("done"))])
  program: Sample = sequence([trap("done", repeat(1_000_000_000, body)), show_count()])
  expect play(with_count(program), "-") == "m=5 end"
}

test "a refused step undoes its assignments" {
  body: Sample =
    sequence([increase(), when(:present(:a), when(:absent(:x), emit(:x))), show_count(), pause()])
  var machine = start(with_count(forever(body)))
  expect machine.step([], helpers.rules()) == [:valued(:m, 1)]
  expect machine.step([:flag(:a)], helpers.rules()) fails _
  expect machine.step([], helpers.rules()) == [:valued(:m, 2)]
}
