// Turns a snapshot into a machine's memory. It trusts nothing in the snapshot, since a step relies
// on the memory being one that the program could have left.
import ../lockstep { LiveData, RestoreRefusal, Rules, Signal, Snapshot }
import ./code { Code, SignalId, VariableId }
import ./live { Live }
import ./memory { Memory, Past }
import ./pausing { changes_to_pause_at }

pub fn load<S: Key + Copy + Owned + Shown, V: Copy + Owned, A: Copy + Owned>(
  code: Code<S, V, A>,
  snapshot: Snapshot<S, V>,
  rules: Rules<S, V, A>,
) -> Memory<V> fails RestoreRefusal<S> {
  // Another program's snapshot is always refused as that, whatever else is wrong with it.
  claim if snapshot.fingerprint != code.fingerprint { fails :different_program }
  claim if succeeds {
    (result.phase == :unstarted) == (snapshot.point is :unstarted)
  }

  claim if succeeds { (result.phase == :finished) == (snapshot.point is :finished) }

  // No value gets past the check, unless the first step is still to come.
  claim if succeeds and snapshot.point is :running(saved) {
    every entry in saved.signals { is_fitting(entry.signal, rules) }
  }

  claim if succeeds and result.phase != :unstarted {
    every signal in code.signals { is_fitting(signal, rules) }
  }

  if snapshot.fingerprint != code.fingerprint or snapshot.interface != code.interface() {
    fail :different_program
  }

  var memory = Memory<V>.new(code)
  match snapshot.point {
    :unstarted => {}
    :running(saved) => {
      for change in take (changes_to_pause_at(code, saved.pauses) else fail :damaged) {
        memory.apply(change)
      }

      load_live_data(code, saved, edit memory)
      for entry in saved.signals { check_value(entry.signal, rules) }
    }
    :finished => memory.apply(:phase(:finished))
  }

  // The first step checks the initial values, and a machine that has started won't take it.
  if snapshot.point is not :unstarted {
    for signal in code.signals { check_value(signal, rules) }
  }

  memory
}

fn check_value<S: Copy + Owned, V, A>(signal: Signal<S, V>, rules: Rules<S, V, A>)
    fails RestoreRefusal<S> {
  if not is_fitting(signal, rules) { fail :wrong_type(signal.id()) }
}

fn is_fitting<S, V, A>(signal: Signal<S, V>, rules: Rules<S, V, A>) -> Bool {
  claim if signal is :valued(name, value) { result == rules.fits(name, value) }

  if signal is :valued(name, value) { rules.fits(name, value) } else { true }
}

// Fills in a memory that has its pauses already.
fn load_live_data<S: Key + Copy + Owned + Shown, V: Copy + Owned, A: Copy + Owned>(
  code: Code<S, V, A>,
  saved: LiveData<S, V>,
  edit memory: Memory<V>,
) fails RestoreRefusal<S> {
  live = Live.of(code, memory)
  has_just_what_is_live = saved.pauses == live.pauses.map(id => Size(id))
    and saved.repeats.map(repeat => repeat.id) == live.repeats.map(id => Size(id))
    and saved.signals.map(signal => signal.id) == live.signals.map(id => Size(id))
    and saved.variables.map(variable => variable.id) == live.variables.map(id => Size(id))

  if not has_just_what_is_live { fail :damaged }

  for at, id in live.signals {
    entry = saved.signals[at]
    value = value_for(code.signals[id], entry.signal)
    memory.apply(:signal(id, Past { was_present: entry.was_present, value }))
  }

  // There may be more passes than the count, if that has been retuned.
  for at, id in live.repeats {
    if saved.repeats[at].passes_started == 0 { fail :damaged }
    memory.apply(:passes_started(id, saved.repeats[at].passes_started))
  }

  for at, id in live.variables {
    memory.apply(:variable(id, Frozen.of(saved.variables[at].value)))
  }
}

// Returns a saved signal's value, or none for a flag, if it's the signal that was declared.
fn value_for<S: Key + Copy + Owned + Shown, V: Copy + Owned>(
  declared: Signal<S, V>,
  saved: Signal<S, V>,
) -> Frozen<V>? fails RestoreRefusal<S> {
  if saved.id() != declared.id() {
    // The fingerprint would have noticed any other change of name.
    fail if "{saved.id()}" == "{declared.id()}" { :different_program } else { :damaged }
  }

  match (declared, saved) {
    (:flag(_), :flag(_)) => none
    (:valued(_, _), :valued(_, value)) => Frozen.of(value)
    else => fail :damaged
  }
}
