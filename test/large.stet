// Runs programs that are far larger than the tests' ones. An engine that took quadratic time would
// need hours for them.
import json { Json }
import lockstep {
  Machine, Program, Signal, abort, assign, contender, emit, forever, parallel, pause, race, repeat,
  restart_on, send, sequence, sustain, wait_for, when, with_variable,
}
import ./budget { Checks }

type Large = Program<Int, Int, Text>

const size = 100_000

fn flags(count: Size) -> List<Signal<Int, Int>> { List.filled_by(count, at => :flag(at)) }

// Each branch waits to learn about a signal that only the branch after it can emit.
fn chain() -> List<Large> { List.filled_by(size, at => when(:absent(at + 1), emit(at))) }

fn settles_a_chain() -> Bool {
  var machine = Machine.new(parallel(chain()), [], flags(size + 1))
  machine.step([]) == flags(size).filter(signal => signal.id() % 2 == 1)
}

fn blames_a_ring() -> Bool {
  var branches = chain()
  branches.push(when(:present(0), emit(size)))
  var machine = Machine.new(parallel(branches), [], flags(size + 1))
  _ = machine.step([]) catch refusal { return refusal.causes.size == size + 1 }
  false
}

// All of these print alike, so their causes can't be told apart by their messages.
type Enemy { number: Int }

Enemy is Shown {
  fn text(self) -> Text { "an enemy" }
}

fn refuses_inputs_that_print_alike() -> Bool {
  program: Program<Enemy, Int, Text> = pause()
  inputs = List.filled_by(10 * size, number => Signal<Enemy, Int>.flag(Enemy { number }))
  var machine = Machine.new(program, [], []) catch _ { return false }
  _ = machine.step(inputs) catch refusal { return refusal.causes.size == inputs.size }
  false
}

fn is_positive(_enemy: Enemy, value: Int) -> Bool { value > 0 }

// Each of the other ways in which a signal can be to blame.
fn blames_signals_that_print_alike(kind: Int) -> Bool {
  enemies = List.filled_by(3 * size, number => Enemy { number })
  program: Program<Enemy, Int, Text> = parallel(enemies.map(enemy => match kind {
    0 => when(:absent(enemy), send(enemy, :constant(1)))
    1 => send(enemy, :value(enemy))
    2 => send(enemy, :constant(0))
    else => repeat(2, send(enemy, :constant(1)))
  }))

  outputs = enemies.map(enemy => Signal<Enemy, Int>.valued(enemy, 1))
  var machine = Machine.new(program, [], outputs) catch _ { return false }
  _ = machine.step([], lockstep.Rules { fits: is_positive }) catch refusal {
    return refusal.causes.size == enemies.size
  }

  false
}

fn add(_signal: Int, a: Int, b: Int) -> Int? { a + b }

fn merges_many_values() -> Bool {
  sender: Large = forever(sequence([send(0, :constant(1)), pause()]))
  var machine = Machine.new(parallel(List.filled(size, sender)), [], [:valued(0, 0)])
  for _ in 0..10 {
    if machine.step([], lockstep.Rules { merge: add }) != [:valued(0, size)] { return false }
  }

  true
}

fn walks_a_long_sequence() -> Bool {
  steps: List<Large> = List.filled(size, pause())
  var machine = Machine.new(sequence(steps), [], []), instants = 0
  while not machine.is_finished() {
    _ = machine.step([])
    instants += 1
  }

  instants == size + 1
}

fn nests_deeply() -> Bool {
  var program: Large = sustain(1)
  for _ in 0..1000 { program = abort(:present(0), program) }
  var machine = Machine.new(program, [:flag(0)], [:flag(1)])
  machine.step([]) == [:flag(1)]
    and machine.step([]) == [:flag(1)]
    and machine.step([:flag(0)]) == []
}

// Each level starts all those inside it again, in case its trigger turns out to be present.
fn nests_restarts(depth: Size) -> Bool {
  var program: Large = sustain(1)
  for _ in 0..depth { program = restart_on(:present(0), program) }
  var machine = Machine.new(program, [], flags(2))
  machine.step([]) == [:flag(1)] and machine.step([]) == [:flag(1)]
}

// Each level checks the variables of all those inside it for a clash.
fn nests_variables(depth: Size) -> Bool {
  own: Large = with_variable("v", :constant(0), assign("v", :constant(1)))
  var program: Large = emit(0)
  for _ in 0..depth { program = parallel([own, program]) }
  var machine = Machine.new(program, [], flags(1))
  machine.step([]) == [:flag(0)]
}

fn steps_a_crowd() -> Bool {
  both: Large = parallel([wait_for(:present(0)), wait_for(:present(1))])
  program: Large = restart_on(:present(2), sequence([both, emit(3)]))
  first = Machine.new(program, flags(3), [:flag(3)])
  var crowd = List.filled(1000, first), emitted = 0
  for instant in 0..300 {
    for edit machine in crowd { emitted += machine.step([:flag((instant + 2) % 3)]).size }
  }

  emitted == 1000 * 100
}

data Saved is Json { snapshot: lockstep.Snapshot<Int, Int> }

// Saves a machine after some instants, and restores it into a new one. Returns that and the size of
// the JSON.
fn reloaded(program: Large, instants: Int) -> (Machine<Int, Int, Text>, Size) {
  var saved = Machine.new(program, [], flags(1)), machine = Machine.new(program, [], flags(1))
  for _ in 0..instants { _ = saved.step([]) }
  text = json.encode(Saved { snapshot: saved.snapshot() })
  machine.restore(json.decode<Saved>(text).snapshot)
  (machine, text.size)
}

fn saves_a_long_sequence() -> Bool {
  step: Large = sequence([emit(0), pause()])
  (restored, json_size) = reloaded(sequence(List.filled(size, step)), size / 2)
  var machine = restored, emitted = 0
  while not machine.is_finished() { emitted += machine.step([]).size }
  json_size < 1000 and emitted == size / 2
}

fn saves_a_nested_pause(depth: Size) -> Bool {
  var program: Large = pause()
  for _ in 0..depth { program = parallel([program]) }
  var machine = reloaded(program, 1).0
  not machine.is_finished() and machine.step([]) == [] and machine.is_finished()
}

fn saves_many_branches() -> Bool {
  scope: Large = lockstep.with_signals([:valued(1, 0)], repeat(2, pause()))
  var machine = reloaded(parallel(List.filled(size, with_variable("v", :constant(0), scope))), 2).0
  not machine.is_finished() and machine.step([]) == [] and machine.is_finished()
}

// Each body takes as many instants as its number, which its follow-up sends.
fn runs_a_crowded_race(count: Size) -> Bool {
  program: Large = race(List.filled_by(count, at => {
    contender(repeat(at + 1, pause()), send(0, :constant(at + 1)))
  }))

  var machine = Machine.new(program, [], [:valued(0, 0)])
  machine.step([]) == [] and machine.step([]) == [:valued(0, 1)] and machine.is_finished()
}

fn saves_a_large_tie() -> Bool {
  follow_up: Large = sequence([pause(), send(1, :variable("v")), emit(0)])
  tied: Large = race(List.filled(size, contender(pause(), follow_up)))
  program: Large = lockstep.with_signals([:valued(1, 0)], with_variable("v", :constant(1), tied))
  var machine = reloaded(program, 2).0
  machine.step([], lockstep.Rules { merge: add }) == [:flag(0)] and machine.is_finished()
}

fn nests_races(depth: Size) -> Bool {
  var program: Large = pause()
  for _ in 0..depth { program = race([contender(program, emit(0))]) }
  var machine = reloaded(program, 1).0
  machine.step([]) == [:flag(0)] and machine.is_finished()
}

fn try_large_steps(edit checks: Checks) {
  checks.run("a chain of 100,000 signals in one instant", 10s, 300, settles_a_chain)
  checks.run("10 instants of 100,000 senders", 10s, 300, merges_many_values)
  checks.run("100,000 instants of a sequence", 10s, 100, walks_a_long_sequence)
  checks.run("1,000 nested aborts", 1s, 100, nests_deeply)
  checks.run("300 instants of 1,000 small machines", 10s, 100, steps_a_crowd)
  checks.run("a race of 10,000", 1s, 100, () => runs_a_crowded_race(10_000))
  checks.run("a race of 100,000", 10s, 300, () => runs_a_crowded_race(size))
}

// These are the exceptions, which README.md gives as costing the square of their depth.
fn try_the_costliest_nests(edit checks: Checks) {
  checks.run("3,000 nested restarts that watch an output", 30s, 1000, () => nests_restarts(3000))
  checks.run("10,000 nested parallels with variables", 30s, 100, () => nests_variables(10_000))
}

fn try_large_refusals(edit checks: Checks) {
  checks.run("a paradox through 100,001 signals", 10s, 300, blames_a_ring)
  checks.run("1,000,000 bad inputs that print alike", 20s, 1000, refuses_inputs_that_print_alike)
  for kind in 0..4 {
    checks.run("300,000 other causes that print alike", 20s, 1000, () => {
      blames_signals_that_print_alike(kind)
    })
  }
}

fn try_large_saves(edit checks: Checks) {
  checks.run("a save halfway through 100,000 steps", 10s, 300, saves_a_long_sequence)
  checks.run("a save inside 1,000 parallels", 1s, 100, () => saves_a_nested_pause(1000))
  checks.run("a save of 100,000 branches with live data", 10s, 1000, saves_many_branches)
  checks.run("a save of 100,000 tied follow-ups", 10s, 1000, saves_a_large_tie)
  checks.run("a save inside 30,000 races", 10s, 300, () => nests_races(30_000))
}

fn main() {
  var checks = Checks.new()
  try_large_steps(edit checks)
  try_the_costliest_nests(edit checks)
  try_large_refusals(edit checks)
  try_large_saves(edit checks)
  checks.finish()
}
