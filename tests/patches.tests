// Retunes a program, or what remains of one in the model, as a patch to a game might.
import lockstep { Condition, Expression, Signal }
import ./generator { is_counted_pass }
import ./helpers { Action, Name, Sample }
import ./model { is_under_way }
import ./rewriting { map_parts }

// Raises each constant and initial value, changes the actions, and adds to each repeat's count. In
// the model, a repeat that's under way has the passes that it hasn't started as its count.
pub fn patched(program: Sample, passes: Int) -> Sample {
  var piece = map_parts(program, part => patched(part, passes))
  match edit piece {
    :pause | :emit(_) | :exit(_) => {}
    :sequence(_) | :parallel(_) | :race(_) | :forever(_, _) | :trap(_, _) => {}
    :send(_, value) | :assign(_, value) => value = patched_value(value)
    :when(condition, _, _) | :suspend(condition, _) => condition = patched_condition(condition)
    :abort(abort) => abort.trigger = patched_condition(abort.trigger)
    // A loop on data keeps its count, which has to stay out of reach in longhand too.
    :repeat(count, body) => if not is_counted_pass(body) { count = max(count + passes, 0) }
    :with_signals(signals, body) => if not is_under_way(body) { signals = patched_signals(signals) }
    :with_variable(_, initial, body) => if not is_under_way(body) {
      initial = patched_value(initial)
    }
  }

  piece
}

pub fn patched_signals(signals: [Signal<Name, Int>]) -> List<Signal<Name, Int>> {
  signals.map(signal => match signal {
    :flag(name) => Signal<Name, Int>.flag(name)
    :valued(name, value) => :valued(name, value + 1)
  })
}

fn patched_condition(condition: Condition<Name, Int, Action>) -> Condition<Name, Int, Action> {
  match condition {
    :present(_) | :absent(_) | :was_present(_) => condition
    :decide(action, values) => :decide(patched_action(action), values.map(patched_value))
    :negated(inner) => :negated(patched_condition(inner))
    :all_of(parts) => :all_of(parts.map(patched_condition))
    :any_of(parts) => :any_of(parts.map(patched_condition))
  }
}

fn patched_value(value: Expression<Name, Int, Action>) -> Expression<Name, Int, Action> {
  match value {
    :constant(number) => :constant(number + 1)
    :value(_) | :previous_value(_) | :variable(_) => value
    :compute(action, values) => :compute(patched_action(action), values.map(patched_value))
  }
}

fn patched_action(action: Action) -> Action {
  if action is :above(limit) { :above(limit - 1) } else { :add }
}
