// Programs, and the combinators that build them.
//
// Throughout the package, S is the user's type of signal names, V of values and A of actions.
part of lockstep

// A signal, as it's declared, supplied to a step or returned by one. A flag is only present or
// absent. A valued signal also has a value, which it keeps while it's absent. The value in a
// declaration is the one that it has until it's first sent.
pub type Signal<S, V> = flag(S) | valued(S, V)

pub fn Signal.id(self) -> read S {
  match self {
    :flag(id) | :valued(id, _) => id
  }
}

// A way to get a value.
pub type Expression<S, V, A> =
  | constant(V)
  // This waits until everything that might send the signal in this instant has sent it or been
  // ruled out.
  | value(S)
  // The value at the end of the previous instant, which doesn't wait.
  | previous_value(S)
  | variable(Text)
  // What `Rules.compute` returns for the action and these arguments.
  | compute(A, List<Expression<S, V, A>>)

// A question about the current instant.
pub type Condition<S, V, A> =
  | present(S)
  | absent(S)
  // Whether the signal was present in the previous instant. It's known from the start of this one,
  // so it can break a cycle.
  | was_present(S)
  // What `Rules.decide` returns for the action and these arguments.
  | decide(A, List<Expression<S, V, A>>)
  | negated(Condition<S, V, A>)
  // These two are settled as soon as any one part settles them, wherever it is in the list. Every
  // `decide` among their parts is still called.
  | all_of(List<Condition<S, V, A>>)
  | any_of(List<Condition<S, V, A>>)

// A program is plain data, which can be copied, compared, saved and taken apart. Each case is
// described at the function of the same name.
pub type Program<S, V, A> =
  | pause
  | emit(S)
  | send(S, Expression<S, V, A>)
  | sequence(List<Program<S, V, A>>)
  | parallel(List<Program<S, V, A>>)
  | when(Condition<S, V, A>, Program<S, V, A>, Program<S, V, A>)
  | forever(Program<S, V, A>, name: Text)
  | repeat(Size, Program<S, V, A>)
  | abort(Abort<S, V, A>)
  | suspend(Condition<S, V, A>, Program<S, V, A>)
  | trap(Text, Program<S, V, A>)
  | exit(Text)
  | with_signals(List<Signal<S, V>>, Program<S, V, A>)
  | with_variable(Text, Expression<S, V, A>, Program<S, V, A>)
  | assign(Text, Expression<S, V, A>)
  | race(List<Contender<S, V, A>>)

pub data Abort<S, V, A> {
  trigger: Condition<S, V, A>,
  body: Program<S, V, A>,
  handler: Program<S, V, A>,
  from: From,
  strength: Strength,
}

pub data Contender<S, V, A> { body: Program<S, V, A>, follow_up: Program<S, V, A> }

// The first instant in which a condition is watched. Combinators default to the next one, so that
// a loop reacts once to each occurrence of a signal.
pub type From = this_instant | next_instant

// Whether a body still runs in the instant when it's aborted, which it does if the abort is weak.
pub type Strength = strong | weak

// Prints a program as Stet prints any variant. Another package can't interpolate one, since it
// holds strings and lists. This isn't a line for Shown, because formats would then refuse to save
// it.
pub fn Program.text<S: Shown, V: Shown, A: Shown>(self) -> Text { "{self}" }
pub fn Abort.text<S: Shown, V: Shown, A: Shown>(self) -> Text { "{self}" }
pub fn Contender.text<S: Shown, V: Shown, A: Shown>(self) -> Text { "{self}" }
pub fn Condition.text<S: Shown, V: Shown, A: Shown>(self) -> Text { "{self}" }
pub fn Expression.text<S: Shown, V: Shown, A: Shown>(self) -> Text { "{self}" }
pub fn Signal.text<S: Shown, V: Shown>(self) -> Text { "{self}" }

// Finishes at once.
pub fn nothing<S, V, A>() -> Program<S, V, A> { :sequence([]) }

// Finishes in the next instant. Nothing takes time, unless it's made of this.
pub fn pause<S, V, A>() -> Program<S, V, A> { :pause }

// Makes a flag present for this instant.
pub fn emit<S, V, A>(take signal: S) -> Program<S, V, A> { :emit(signal) }

// Makes a valued signal present for this instant, and gives it a value. All the values that it's
// sent in one instant are merged.
pub fn send<S, V, A>(take signal: S, take value: Expression<S, V, A>) -> Program<S, V, A> {
  :send(signal, value)
}

// Starts each step in the instant that the one before it finishes.
pub fn sequence<S, V, A>(take steps: List<Program<S, V, A>>) -> Program<S, V, A> {
  :sequence(steps)
}

// Starts all the branches at once, and finishes when the last of them does. Their order makes no
// difference.
pub fn parallel<S, V, A>(take branches: List<Program<S, V, A>>) -> Program<S, V, A> {
  :parallel(branches)
}

// Runs the bodies as parallel branches until one finishes. The others are stopped once they've done
// that instant's work, and the winner's follow-up then starts in the same instant. If a body exits
// from the race, no follow-up starts. Without contenders, this never finishes.
//
// The contenders' order makes no difference. So bodies that finish in the same instant all win, and
// their follow-ups run as parallel branches. If those share a variable in a way that branches
// can't, the step is refused with `:tie_on_variable(name)`.
pub fn race<S, V, A>(take contenders: List<Contender<S, V, A>>) -> Program<S, V, A> {
  :race(contenders)
}

// One entry in a `race`.
pub fn contender<S, V, A>(
  take body: Program<S, V, A>,
  take follow_up: Program<S, V, A> = :sequence([]),
) -> Contender<S, V, A> {
  Contender { body, follow_up }
}

// Tests the condition in this instant, and runs one of the two programs.
pub fn when<S, V, A>(
  take condition: Condition<S, V, A>,
  take then: Program<S, V, A>,
  take otherwise: Program<S, V, A> = :sequence([]),
) -> Program<S, V, A> {
  :when(condition, then, otherwise)
}

// Restarts the body in the instant that it finishes. If a pass starts and finishes in one instant,
// the step is refused with `:instant_loop(name)`.
pub fn forever<S, V, A>(take body: Program<S, V, A>, take name: Text = "") -> Program<S, V, A> {
  :forever(body, name)
}

// The most passes that one step may start, counting those of all its repeats together.
pub const max_passes = 1_000_000

// Runs the body a number of times, one pass after another. The passes may share an instant. A step
// pays for those that run and not for the count, so to loop on data, give a large one and `exit`.
// A step in which all the repeats together would start more than 1,000,000 passes is refused with
// `:too_many_passes`, as happens if such a loop misses its exit.
pub fn repeat<S, V, A>(count: Size, take body: Program<S, V, A>) -> Program<S, V, A> {
  :repeat(count, body)
}

// Never finishes.
pub fn halt<S, V, A>() -> Program<S, V, A> { forever(pause()) }

// Emits a flag in every instant.
pub fn sustain<S, V, A>(take signal: S) -> Program<S, V, A> {
  forever(sequence([emit(signal), pause()]))
}

// Runs the body until the trigger holds, and then runs the handler in its place. The body does
// nothing in that instant, so it can't emit its own trigger. If the body finishes first, the
// handler is skipped.
pub fn abort<S, V, A>(
  take trigger: Condition<S, V, A>,
  take body: Program<S, V, A>,
  take handler: Program<S, V, A> = :sequence([]),
  from: From = :next_instant,
) -> Program<S, V, A> {
  :abort(Abort { trigger, body, handler, from, strength: :strong })
}

// Like `abort`, but the body runs to the end of that instant first, and may emit the trigger. If it
// finishes in that instant, the handler is skipped.
pub fn weak_abort<S, V, A>(
  take trigger: Condition<S, V, A>,
  take body: Program<S, V, A>,
  take handler: Program<S, V, A> = :sequence([]),
  from: From = :next_instant,
) -> Program<S, V, A> {
  :abort(Abort { trigger, body, handler, from, strength: :weak })
}

// Finishes in the first instant when the condition holds.
pub fn wait_for<S, V, A>(
  take condition: Condition<S, V, A>,
  from: From = :next_instant,
) -> Program<S, V, A> {
  abort(condition, halt(), from: from)
}

// Freezes the body in each instant when the condition holds. It carries on from there afterward.
pub fn suspend<S: Copy + Owned, V: Copy + Owned, A: Copy + Owned>(
  take condition: Condition<S, V, A>,
  take body: Program<S, V, A>,
  from: From = :next_instant,
) -> Program<S, V, A> {
  match from {
    :next_instant => :suspend(condition, body)
    :this_instant => {
      sequence([wait_for(:negated(condition), :this_instant), :suspend(condition, body)])
    }
  }
}

// Starts the body now, and again whenever the trigger holds, strongly aborting it if it's still
// running. Never finishes.
pub fn restart_on<S, V, A>(
  take trigger: Condition<S, V, A>,
  take body: Program<S, V, A>,
) -> Program<S, V, A> {
  forever(abort(trigger, sequence([body, halt()])))
}

// Like `restart_on`, but it waits for the trigger before the first start too.
pub fn whenever<S: Copy + Owned, V: Copy + Owned, A: Copy + Owned>(
  take trigger: Condition<S, V, A>,
  take body: Program<S, V, A>,
  from: From = :next_instant,
) -> Program<S, V, A> {
  sequence([wait_for(trigger, from), restart_on(trigger, body)])
}

// Runs the body, and finishes early if it reaches an `exit` with this label. That's a weak
// preemption: the body's other branches run to the end of the instant first.
pub fn trap<S, V, A>(take label: Text, take body: Program<S, V, A>) -> Program<S, V, A> {
  :trap(label, body)
}

// Leaves the nearest enclosing trap with this label. If branches leave different traps in the same
// instant, the outermost wins.
pub fn exit<S, V, A>(take label: Text) -> Program<S, V, A> { :exit(label) }

// Declares signals that only the body can see, and that hide any outer ones with the same names.
// They're new each time that this starts, even if a loop ends one pass and starts the next in the
// same instant. Their previous instant is the last one in which the body ran.
pub fn with_signals<S, V, A>(
  take signals: List<Signal<S, V>>,
  take body: Program<S, V, A>,
) -> Program<S, V, A> {
  :with_signals(signals, body)
}

// Declares a variable for the body, which keeps its value from one instant to the next. Parallel
// branches may all read it, but if one assigns it, the others can't use it at all, since their
// order would matter. An abort or a suspension around the code that assigns it sees the value from
// before that code runs in the instant.
pub fn with_variable<S, V, A>(
  take name: Text,
  take initial: Expression<S, V, A>,
  take body: Program<S, V, A>,
) -> Program<S, V, A> {
  :with_variable(name, initial, body)
}

// Changes a variable at once, so that the next step of a sequence sees its new value.
pub fn assign<S, V, A>(take name: Text, take value: Expression<S, V, A>) -> Program<S, V, A> {
  :assign(name, value)
}
