// The walk over a program that the tests' rewrites share.
import lockstep { Abort, Contender }
import ./helpers { Sample }

// Returns the same piece, with each program that's directly inside it rewritten, in order.
pub fn map_parts(program: Sample, rewrite: fn(Sample) -> Sample) -> Sample {
  match program {
    :pause | :emit(_) | :send(_, _) | :exit(_) | :assign(_, _) => program
    :sequence(steps) => :sequence(steps.map(rewrite))
    :parallel(branches) => :parallel(branches.map(rewrite))
    :race(contenders) => :race(contenders.map(it => {
      Contender { body: rewrite(it.body), follow_up: rewrite(it.follow_up) }
    }))
    :when(condition, then, otherwise) => :when(condition, rewrite(then), rewrite(otherwise))
    :forever(body, name) => :forever(rewrite(body), name)
    :repeat(count, body) => :repeat(count, rewrite(body))
    :abort(abort) =>
      :abort(Abort { ..abort, body: rewrite(abort.body), handler: rewrite(abort.handler) })
    :suspend(condition, body) => :suspend(condition, rewrite(body))
    :trap(label, body) => :trap(label, rewrite(body))
    :with_signals(signals, body) => :with_signals(signals, rewrite(body))
    :with_variable(name, initial, body) => :with_variable(name, initial, rewrite(body))
  }
}
