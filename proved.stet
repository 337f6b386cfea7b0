// This file is only here for its proofs. Stet proves a generic function for the types and the rules
// that it's given, so this gives `step` and `restore` the hardest types, and rules that could be
// any at all.
import ./lockstep { Machine, Refusal, RestoreRefusal, Rules, Signal, Snapshot }

pub data Name { group: Text, path: List<Int> }

// A float, a Map and a recursive type each make it harder to say that a value is unchanged.
pub type Value = number(F64) | text(Text) | list(List<Value>) | fields(Map<Text, Value>)

pub data Action { verb: Text, amount: F64 }

// A step only asks its rules a finite number of things, so some table answers as any rules would.
pub data Tables {
  computed: List<(Action, List<Value>, Value)>,
  decided: List<(Action, List<Value>, Bool)>,
  fitting: List<(Name, Value)>,
  merged: List<(Name, Value, Value, Value)>,
}

pub fn step(
  edit machine: Machine<Name, Value, Action>,
  inputs: [Signal<Name, Value>],
  tables: Tables,
) -> List<Signal<Name, Value>> fails Refusal<Name, Action> {
  claim if fails { identical(machine, old machine) }

  machine.step(inputs, Rules {
    compute: look_up<Value>(_, _, tables.computed),
    decide: look_up<Bool>(_, _, tables.decided),
    fits: fits(_, _, tables.fitting),
    merge: merge(_, _, _, tables.merged),
  })
}

pub fn restore(
  edit machine: Machine<Name, Value, Action>,
  snapshot: Snapshot<Name, Value>,
  tables: Tables,
) fails RestoreRefusal<Name> {
  claim if fails { identical(machine, old machine) }

  machine.restore(snapshot, Rules { fits: fits(_, _, tables.fitting) })
}

fn look_up<T: Copy + Owned>(
  action: Action,
  arguments: [Value],
  rows: List<(Action, List<Value>, T)>,
) -> T? {
  rows.first_where(row => row.0 == action and row.1 == arguments)?.2
}

fn fits(name: Name, value: Value, rows: List<(Name, Value)>) -> Bool { rows.has((name, value)) }

fn merge(name: Name, a: Value, b: Value, rows: List<(Name, Value, Value, Value)>) -> Value? {
  rows.first_where(row => row.0 == name and row.1 == a and row.2 == b)?.3
}
