// The ways in which a program or a step can be refused.
part of lockstep

// Something that's wrong with a program whatever its inputs are, which `Machine.new` fails with.
pub type Mistake<S> =
  | undeclared_signal(S)
  | declared_twice(S)
  | emits_input(S)
  | exit_outside_trap(Text)

pub Mistake<S: Shown> is Shown {
  fn text(self) -> Text {
    match self {
      :undeclared_signal(signal) => "{signal} is used where it isn't declared"
      :declared_twice(signal) => "{signal} is declared twice in one scope"
      :emits_input(signal) => "{signal} is an input, so the program can't emit it"
      :exit_outside_trap(label) => "the exit from {label} isn't inside a trap with that label"
    }
  }
}

// What `Machine.step` fails with. It has every cause that the instant reached, once each. They're
// sorted by their messages, so that they don't depend on the order of parallel branches.
pub data Refusal<S, A> { causes: List<Cause<S, A>> }

pub Refusal<S: Shown, A: Shown> is Shown {
  fn text(self) -> Text { @causes.map(cause => "{cause}").join("; ") }
}

pub type Cause<S, A> =
  // Whether the signal is present depends on itself. Each signal on the cycle is reported, and
  // those that only wait for the cycle aren't.
  | presence_paradox(S)
  // A pass of the `forever` with this name started and finished in one instant.
  | instant_loop(Text)
  | not_an_input(S)

pub Cause<S: Shown, A: Shown> is Shown {
  fn text(self) -> Text {
    match self {
      :presence_paradox(signal) => "whether {signal} is present depends on itself"
      :instant_loop("") => "a loop would restart without pausing"
      :instant_loop(name) => "the loop {name} would restart without pausing"
      :not_an_input(signal) => "{signal} isn't an input"
    }
  }
}
