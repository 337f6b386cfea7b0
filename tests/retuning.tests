// Restoring a snapshot into a program that has been patched.
import lockstep {
  Machine, Refusal, Rules, Signal, emit, forever, halt, parallel, pause, repeat, send, sequence,
  with_signals, with_variable,
}
import ./helpers {
  Action, Name, Sample, after, inputs, outputs, play_on, restored, resume, rules, start,
  through_json,
}

fn sending(count: Size, constant: Int, last: [Sample] = [:emit(:x)]) -> Sample {
  sequence([repeat(count, sequence([send(:m, :constant(constant)), pause()]))] + last)
}

fn saved() -> Machine<Name, Int, Action> { after(sending(5, 1), "- - -") }

test "a repeat counts the passes that it has started toward its new count" {
  expect resume(sending(4, 2), saved(), "- -") == "m=2 x end"
  expect resume(sending(each(0..=3), 1), saved(), "-") == "x end"
  expect resume(sending(6, 1), saved(), "- - - -") == "m=1 m=1 m=1 x end"
}

test "they still count after a patch that lowered the count is undone" {
  expect resume(sending(5, 1), restored(sending(each(0..3), 1), saved()), "- - -")
    == "m=1 m=1 x end"
}

test "a repeat that was skipped stays skipped, even if it could no longer finish" {
  old_version: Sample = sequence([repeat(0, halt()), pause(), emit(:x)])
  expect resume(sequence([repeat(1, halt()), pause(), emit(:x)]), after(old_version, "-"), "-")
    == "x end"
}

fn scopes(initial: Int) -> Sample {
  report: Sample = sequence([send(:m, :variable("v")), send(:n, :previous_value(:s)), pause()])
  forever(
    with_variable("v", :constant(initial), with_signals([:valued(:s, initial)], repeat(2, report)))
  )
}

test "live data keeps its values, and new initial values apply to scopes that are entered later" {
  expect resume(scopes(2), after(scopes(1), "-"), "- -") == "m=1,n=1 m=2,n=2"
  expect resume(scopes(2), start(scopes(1)), "-") == "m=2,n=2"
}

test "an input's new initial value only applies if the saved machine hadn't started" {
  program: Sample = forever(sequence([send(:m, :value(:i)), pause()]))
  var machine = Machine.new(program, inputs[..3] + [:valued(:i, 8)], outputs)
  machine.restore(after(program, "-").snapshot())
  expect play_on(edit machine, "-") == "m=0"
  machine.restore(start(program).snapshot())
  expect play_on(edit machine, "-") == "m=8"
}

test "branches are matched by position" {
  unlike: List<Sample> = [sending(1, 1), pause()]
  expect restored(
    parallel(unlike.reversed()),
    after(parallel(unlike), "-"),
  ) fails :different_program

  alike: List<Sample> = [sending(1, 1), sending(3, 2)]
  expect resume(parallel(alike.reversed()), after(parallel(alike), "- -"), "-") == "x end"
}

// Tries a restore that has to be refused, and returns why.
fn refusal_by(
  take receiver: Machine<Name, Int, Action>,
  checks: Rules<Name, Int, Action>,
) -> lockstep.RestoreRefusal<Name>? {
  for _ in 0..2 { _ = receiver.step([]) }
  var untouched = copy receiver
  snapshot = through_json(saved())
  receiver.restore(snapshot, checks) catch refusal {
    expect play_on(edit receiver, "- - - - -") == play_on(edit untouched, "- - - - -")
    return refusal
  }

  none
}

fn is_zero_if_m(name: Name, value: Int) -> Bool { name != :m or value == 0 }

fn with_m_at(initial: Int) -> Machine<Name, Int, Action> {
  retuned = outputs.map(output => if output.id() == :m {
    Signal<Name, Int>.valued(:m, initial)
  } else {
    output
  })

  Machine.new(sending(5, 1), inputs, retuned)
}

test "any other difference is refused, before the values are checked" {
  checks = each(rules(), Rules<Name, Int, Action> { fits: is_zero_if_m })
  expect refusal_by(start(sending(5, 1, [emit(:x), pause()])), checks) == :different_program
  expect refusal_by(start(sending(5, 1, [emit(:y)])), checks) == :different_program
  expect refusal_by(Machine.new(sending(5, 1), inputs + [:flag(:s)], outputs), checks)
    == :different_program
}

test "a saved or an initial value that doesn't fit is refused, by its signal's name" {
  expect refusal_by(start(sending(5, 1)), Rules { fits: is_zero_if_m }) == :wrong_type(:m)
  expect refusal_by(with_m_at(-1), rules()) == :wrong_type(:m)
  expect refusal_by(with_m_at(1), rules()) is none
}

test "damage is reported before a value that doesn't fit" {
  var snapshot = saved().snapshot(), machine = with_m_at(-1)
  if edit snapshot.point is :running(live) { live.repeats[0].passes_started = 0 }
  expect machine.restore(snapshot, Rules { fits: is_zero_if_m }) fails :damaged
}

fn later_scope(initial: Int) -> Sample {
  sequence([pause(), with_signals([:valued(:s, initial)], pause())])
}

test "every scope's initial values are checked, by the first step if the machine hadn't started" {
  expect restored(
    later_scope(-1),
    after(later_scope(0), each("-", "- -", "- - -")),
  ) fails :wrong_type(:s)
  var machine = restored(later_scope(-1), start(later_scope(0)))
  expect machine.step([], rules()) fails Refusal { causes: [:wrong_type(:s)] }
}
