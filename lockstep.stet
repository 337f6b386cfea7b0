// Synchronous reactive programs, which advance one instant at a time.
//
// Build a Program from the combinators in program.stet, give it to `Machine.new` with its inputs
// and outputs, and call `step` once for each instant.
pub module

part program, problems, rules, snapshot

import ./engine/code { Code }
import ./engine/instant
import ./engine/memory { Memory }
import ./engine/clashes
import ./engine/restoring
import ./engine/saving

// A program and the point that it has reached. A copy runs on by itself, and shares the program, so
// copy one machine to make many that behave alike, or to go back to an earlier instant.
pub type Machine<S: Key + Copy + Owned + Shown, V: Copy + Owned, A: Equal + Copy + Owned + Shown> {
  code: Frozen<Code<S, V, A>>,
  memory: Memory<V>,
}

// Checks a program, and returns a machine that will start it at its first step.
pub fn Machine.new(
  program: Program<S, V, A>,
  inputs: [Signal<S, V>],
  outputs: [Signal<S, V>],
) -> Machine<S, V, A> fails Mistake<S> {
  claim if succeeds { clashes.is_clash_free(program) }

  code = Code.new(program, inputs, outputs)
  memory = Memory<V>.new(code)
  Machine { code: Frozen.of(code), memory }
}

// Runs one instant, in which the given inputs are present and the others are absent. Returns the
// outputs that were emitted, in the order of their declarations. An input that's supplied twice
// is merged. If the step fails, the machine is unchanged, and can be stepped again.
pub fn Machine.step(
  edit self,
  inputs: [Signal<S, V>],
  rules: Rules<S, V, A> = Rules {},
) -> List<Signal<S, V>> fails Refusal<S, A> {
  claim if fails { identical(self, old self) }

  instant.Reaction { outputs, changes } =
    instant.react(@code.value, @memory, inputs, rules, max_passes)
  for change in take changes { @memory.apply(change) }
  outputs
}

// Whether the program has run to its end. Further steps are allowed, and emit nothing.
pub fn Machine.is_finished(self) -> Bool { @memory.phase == :finished }

// Returns the point that the machine has reached, without its program. Machines that are at the
// same point with the same live data give equal snapshots.
pub fn Machine.snapshot(self) -> Snapshot<S, V> { saving.save(@code.value, @memory) }

// Puts the machine at a snapshot's point, in place of the one that it had reached, and runs no
// instant. Its program may have other constants, initial values, actions and repeat counts than the
// saved one had. Of the rules, it only calls `fits`. If this fails, the machine is unchanged.
pub fn Machine.restore(edit self, snapshot: Snapshot<S, V>, rules: Rules<S, V, A> = Rules {})
    fails RestoreRefusal<S> {
  claim if fails { identical(self, old self) }
  claim identical(@code, old @code)
  claim if succeeds { @is_finished() == (snapshot.point is :finished) }

  @memory = restoring.load(@code.value, snapshot, rules)
}
