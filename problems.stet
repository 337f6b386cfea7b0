// The ways in which a program, a step or a restore can be refused.
part of lockstep

// Something that's wrong with a program whatever its inputs are, which `Machine.new` fails with.
pub type Mistake<S> =
  | undeclared_signal(S)
  | declared_twice(S)
  | emits_input(S)
  // A valued signal is given to `emit`.
  | needs_value(S)
  // A flag is given to `send`, or its value is read.
  | has_no_value(S)
  | exit_outside_trap(Text)
  | undeclared_variable(Text)
  // One parallel branch assigns the variable, and another reads or assigns it.
  | shared_variable(Text)

pub Mistake<S: Shown> is Shown {
  fn text(self) -> Text {
    match self {
      :undeclared_signal(signal) => "{signal} is used where it isn't declared"
      :declared_twice(signal) => "{signal} is declared twice in one scope"
      :emits_input(signal) => "{signal} is an input, so the program can't emit it"
      :needs_value(signal) => "{signal} has to be sent with a value"
      :has_no_value(signal) => "{signal} is a flag, so it has no value"
      :exit_outside_trap(label) => "the exit from {label} isn't inside a trap with that label"
      :undeclared_variable(name) => "the variable {name} is used where it isn't declared"
      :shared_variable(name) => "one branch assigns the variable {name}, and another uses it"
    }
  }
}

// What `Machine.step` fails with. It has every cause that the instant reached, once each. They're
// sorted by their messages, so that if those differ, the order of parallel branches doesn't show.
pub data Refusal<S, A> { causes: List<Cause<S, A>> }

pub Refusal<S: Shown, A: Shown> is Shown {
  fn text(self) -> Text { @causes.map(cause => "{cause}").join("; ") }
}

pub type Cause<S, A> =
  // Whether the signal is present depends on itself. Each signal on the cycle is reported, and
  // those that only wait for the cycle aren't.
  | presence_paradox(S)
  // The signal's value has to be read before it's known what will be sent.
  | value_paradox(S)
  // A pass of the `forever` with this name started and finished in one instant.
  | instant_loop(Text)
  | not_an_input(S)
  // `Rules.fits` rejected a value, or an input was supplied as a flag when it's valued, or the
  // reverse.
  | wrong_type(S)
  // `Rules.merge` rejected the values that were sent together.
  | collision(S)
  // `Rules.compute` or `Rules.decide` returned none.
  | action_refused(A)
  // Several bodies of a race finished together. One of their follow-ups could assign the variable,
  // and another could use it, so their order would matter.
  | tie_on_variable(Text)
  // More than `max_passes` passes of repeats would start in this instant. It's reported alone.
  | too_many_passes

pub Cause<S: Shown, A: Shown> is Shown {
  fn text(self) -> Text {
    match self {
      :presence_paradox(signal) => "whether {signal} is present depends on itself"
      :value_paradox(signal) => "the value of {signal} depends on itself"
      :instant_loop("") => "a loop would restart without pausing"
      :instant_loop(name) => "the loop {name} would restart without pausing"
      :not_an_input(signal) => "{signal} isn't an input"
      :wrong_type(signal) => "{signal} was given the wrong type of value"
      :collision(signal) => "{signal} was sent values that can't be merged"
      :action_refused(action) => "the action {action} was refused"
      :tie_on_variable(name) => "a race was tied, and the follow-ups share the variable {name}"
      :too_many_passes => "repeats would start more than {max_passes.with_commas()} passes"
    }
  }
}

// What `Machine.restore` fails with. It looks for them in this order.
pub type RestoreRefusal<S> =
  // The programs differ in more than their constants, initial values, actions and repeat counts.
  | different_program
  // The program can't be paused where the snapshot says, or the live data isn't what's in scope
  // there.
  | damaged
  // `Rules.fits` rejected the signal's saved value, or its initial value in the receiving program.
  | wrong_type(S)

pub RestoreRefusal<S: Shown> is Shown {
  fn text(self) -> Text {
    match self {
      :different_program => "the snapshot is from a different program"
      :damaged => "the snapshot is damaged"
      :wrong_type(signal) => "the saved or initial value of {signal} is of the wrong type"
    }
  }
}
