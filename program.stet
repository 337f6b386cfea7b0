// Programs, and the combinators that build them.
//
// Throughout the package, S is the user's type of signal names, V of values and A of actions.
part of lockstep

// A signal, as it's declared, supplied to a step or returned by one.
pub type Signal<S, V> = | flag(S)

pub fn Signal.id(self) -> read S {
  match self {
    :flag(id) => id
  }
}

// A question about the current instant.
pub type Condition<S, V, A> =
  | present(S)
  | absent(S)
  | negated(Condition<S, V, A>)
  // These two are settled as soon as any one part settles them, wherever it is in the list.
  | all_of(List<Condition<S, V, A>>)
  | any_of(List<Condition<S, V, A>>)

// A program is plain data, which can be copied, compared, printed and taken apart. Each case is
// described at the function of the same name.
pub type Program<S, V, A> =
  | pause
  | emit(S)
  | sequence(List<Program<S, V, A>>)
  | parallel(List<Program<S, V, A>>)
  | when(Condition<S, V, A>, Program<S, V, A>, Program<S, V, A>)
  | forever(Program<S, V, A>, name: Text)

// Finishes at once.
pub fn nothing<S, V, A>() -> Program<S, V, A> { :sequence([]) }

// Finishes in the next instant. Nothing takes time, unless it's made of this.
pub fn pause<S, V, A>() -> Program<S, V, A> { :pause }

// Makes a flag present for this instant.
pub fn emit<S, V, A>(take signal: S) -> Program<S, V, A> { :emit(signal) }

// Starts each step in the instant that the one before it finishes.
pub fn sequence<S, V, A>(take steps: List<Program<S, V, A>>) -> Program<S, V, A> {
  :sequence(steps)
}

// Starts all the branches at once, and finishes when the last of them does. Their order makes no
// difference.
pub fn parallel<S, V, A>(take branches: List<Program<S, V, A>>) -> Program<S, V, A> {
  :parallel(branches)
}

// Tests the condition in this instant, and runs one of the two programs.
pub fn when<S, V, A>(
  take condition: Condition<S, V, A>,
  take then: Program<S, V, A>,
  take otherwise: Program<S, V, A> = :sequence([]),
) -> Program<S, V, A> {
  :when(condition, then, otherwise)
}

// Restarts the body in the instant that it finishes. If a pass starts and finishes in one instant,
// the step is refused with `:instant_loop(name)`.
pub fn forever<S, V, A>(take body: Program<S, V, A>, take name: Text = "") -> Program<S, V, A> {
  :forever(body, name)
}

// Never finishes.
pub fn halt<S, V, A>() -> Program<S, V, A> { forever(pause()) }

// Emits a flag in every instant.
pub fn sustain<S, V, A>(take signal: S) -> Program<S, V, A> {
  forever(sequence([emit(signal), pause()]))
}
