// Retunes a program, or what remains of one in the model, as a patch to a game might.
import lockstep { Abort, Condition, Contender, Expression, Signal }
import ./helpers { Action, Name, Sample }

// Marks what remains of a scope's body, so that a patch can tell live data from initial values.
pub fn under_way(rest: Sample) -> Sample {
  if is_under_way(rest) { rest } else { :trap("under way", rest) }
}

fn is_under_way(body: Sample) -> Bool { body is :trap("under way", _) }

// Raises each constant and initial value, changes the actions, and adds to each repeat's count. In
// the model, a repeat that's under way has the passes that it hasn't started as its count.
pub fn patched(program: Sample, passes: Int) -> Sample {
  match program {
    :pause | :emit(_) | :exit(_) => program
    :send(name, value) => :send(name, patched_value(value))
    :assign(name, value) => :assign(name, patched_value(value))
    :sequence(steps) => :sequence(steps.map(step => patched(step, passes)))
    :parallel(branches) => :parallel(branches.map(branch => patched(branch, passes)))
    :race(contenders) => :race(contenders.map(it => {
      Contender { body: patched(it.body, passes), follow_up: patched(it.follow_up, passes) }
    }))
    :when(condition, then, otherwise) => {
      :when(patched_condition(condition), patched(then, passes), patched(otherwise, passes))
    }
    :forever(body, name) => :forever(patched(body, passes), name)
    :repeat(count, body) => {
      // A loop on data keeps its count, which has to stay out of reach in longhand too.
      is_loop_on_data = body is :sequence([:assign("pass", _), ..])
      :repeat(if is_loop_on_data { count } else { max(count + passes, 0) }, patched(body, passes))
    }
    :abort(abort) => :abort(Abort {
      ..abort,
      trigger: patched_condition(abort.trigger),
      body: patched(abort.body, passes),
      handler: patched(abort.handler, passes),
    })
    :suspend(condition, body) => :suspend(patched_condition(condition), patched(body, passes))
    :trap(label, body) => :trap(label, patched(body, passes))
    :with_signals(signals, body) => {
      kept = if is_under_way(body) { copy signals } else { patched_signals(signals) }
      :with_signals(kept, patched(body, passes))
    }
    :with_variable(name, initial, body) => {
      kept = if is_under_way(body) { copy initial } else { patched_value(initial) }
      :with_variable(name, kept, patched(body, passes))
    }
  }
}

pub fn patched_signals(signals: [Signal<Name, Int>]) -> List<Signal<Name, Int>> {
  signals.map(signal => match signal {
    :flag(name) => Signal<Name, Int>.flag(name)
    :valued(name, value) => :valued(name, value + 1)
  })
}

fn patched_condition(condition: Condition<Name, Int, Action>) -> Condition<Name, Int, Action> {
  match condition {
    :present(_) | :absent(_) | :was_present(_) => condition
    :decide(action, values) => :decide(patched_action(action), values.map(patched_value))
    :negated(inner) => :negated(patched_condition(inner))
    :all_of(parts) => :all_of(parts.map(patched_condition))
    :any_of(parts) => :any_of(parts.map(patched_condition))
  }
}

fn patched_value(value: Expression<Name, Int, Action>) -> Expression<Name, Int, Action> {
  match value {
    :constant(number) => :constant(number + 1)
    :value(_) | :previous_value(_) | :variable(_) => value
    :compute(action, values) => :compute(patched_action(action), values.map(patched_value))
  }
}

fn patched_action(action: Action) -> Action {
  if action is :above(limit) { :above(limit - 1) } else { :add }
}
