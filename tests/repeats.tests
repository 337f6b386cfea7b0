// A `repeat` with a very large count is how a program loops on data within one instant, so the
// passes that never run mustn't cost anything.
import lockstep {
  Refusal, assign, emit, exit, parallel, pause, repeat, send, sequence, trap, wait_for, when,
  with_variable,
}
import ./helpers { Sample, play }

const plenty = 1_000_000_000_000

// Adds one to `count` until it's above the limit, and then sends it as m.
fn count_past(limit: Int) -> Sample {
  body: Sample = sequence([
    assign("count", :compute(:add, [:variable("count"), :constant(1)])),
    when(:decide(:above(limit), [:variable("count")]), exit("done")),
  ])

  sequence([trap("done", repeat(plenty, body)), send(:m, :variable("count"))])
}

test "a repeat can loop on a value that another branch sends" {
  counter: Sample = with_variable("count", :value(:n), count_past(90))
  expect play(parallel([counter, send(:n, :constant(3))]), "-") == "m=91,n=3 end"
}

test "a repeat costs nothing while the program waits for a signal of its own to start it" {
  counter: Sample = with_variable("count", :constant(0), count_past(4))
  starter: Sample = sequence([wait_for(:present(:a)), emit(:x)])
  expect play(parallel([sequence([wait_for(:present(:x)), counter]), starter]), "- - a")
    == "- - x,m=5 end"
}

test "each pass of a long repeat can test a signal before it pauses" {
  expect play(repeat(plenty, when(:absent(:y), sequence([emit(:x), pause()]))), "- -") == "x x"
}

test "a refusal or a paradox in a long repeat is reported" {
  expect play(repeat(plenty, send(:m, :constant(-1))), "-") fails Refusal {
    causes: [:wrong_type(:m)],
  }

  expect play(repeat(plenty, when(:absent(:x), emit(:x))), "-") fails Refusal {
    causes: [:presence_paradox(:x)],
  }
}
