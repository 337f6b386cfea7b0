// What it means for a program's branches to clash over a variable. None of this is compiled.
import ../lockstep { Condition, Contender, Expression, Program }

// Whether no branch of a parallel, or body of a `race`, assigns a variable that one beside it reads
// or assigns.
pub spec fn is_clash_free<S, V, A>(program: Program<S, V, A>) -> Bool {
  match program {
    :pause | :emit(_) | :send(_, _) | :exit(_) | :assign(_, _) => true
    :sequence(steps) => every step in steps { is_clash_free(step) }
    :parallel(branches) => keep_apart(branches)
      and every branch in branches { is_clash_free(branch) }
    :race(contenders) => bodies_keep_apart(contenders) and every contender in contenders {
      is_clash_free(contender.body) and is_clash_free(contender.follow_up)
    }
    :when(_, then, otherwise) => is_clash_free(then) and is_clash_free(otherwise)
    :abort(abort) => is_clash_free(abort.body) and is_clash_free(abort.handler)
    :forever(body, _) | :repeat(_, body) | :suspend(_, body) | :trap(_, body) => is_clash_free(body)
    :with_signals(_, body) | :with_variable(_, _, body) => is_clash_free(body)
  }
}

pub spec fn keep_apart<S, V, A>(branches: [Program<S, V, A>]) -> Bool {
  every at, branch in branches {
    every earlier in 0..at {
      every name: Text { not clash(branch, branches[earlier], name) }
    }
  }
}

pub spec fn bodies_keep_apart<S, V, A>(contenders: [Contender<S, V, A>]) -> Bool {
  every at, contender in contenders {
    every earlier in 0..at {
      every name: Text { not clash(contender.body, contenders[earlier].body, name) }
    }
  }
}

pub spec fn clash<S, V, A>(a: Program<S, V, A>, b: Program<S, V, A>, name: Text) -> Bool {
  (touches(a, name, true) and (touches(b, name, true) or touches(b, name, false)))
    or (touches(b, name, true) and touches(a, name, false))
}

// Whether a program assigns, or else reads, a variable that's declared outside it.
pub spec fn touches<S, V, A>(program: Program<S, V, A>, name: Text, assigns: Bool) -> Bool {
  match program {
    :pause | :emit(_) | :exit(_) => false
    :send(_, value) => not assigns and expression_reads(value, name)
    :assign(target, value) => if assigns { target == name } else { expression_reads(value, name) }
    :sequence(parts) | :parallel(parts) => any part in parts { touches(part, name, assigns) }
    :race(contenders) => any contender in contenders {
      touches(contender.body, name, assigns) or touches(contender.follow_up, name, assigns)
    }
    :when(condition, then, otherwise) => (not assigns and condition_reads(condition, name))
      or touches(then, name, assigns)
      or touches(otherwise, name, assigns)
    :abort(abort) => (not assigns and condition_reads(abort.trigger, name))
      or touches(abort.body, name, assigns)
      or touches(abort.handler, name, assigns)
    :suspend(condition, body) =>
      (not assigns and condition_reads(condition, name)) or touches(body, name, assigns)
    :forever(body, _) | :repeat(_, body) | :trap(_, body) | :with_signals(_, body) =>
      touches(body, name, assigns)
    :with_variable(own, initial, body) => (not assigns and expression_reads(initial, name))
      or (own != name and touches(body, name, assigns))
  }
}

pub spec fn condition_reads<S, V, A>(condition: Condition<S, V, A>, name: Text) -> Bool {
  match condition {
    :present(_) | :absent(_) | :was_present(_) => false
    :decide(_, arguments) => any argument in arguments { expression_reads(argument, name) }
    :negated(inner) => condition_reads(inner, name)
    :all_of(parts) | :any_of(parts) => any part in parts { condition_reads(part, name) }
  }
}

pub spec fn expression_reads<S, V, A>(expression: Expression<S, V, A>, name: Text) -> Bool {
  match expression {
    :constant(_) | :value(_) | :previous_value(_) => false
    :variable(other) => other == name
    :compute(_, arguments) => any argument in arguments { expression_reads(argument, name) }
  }
}
