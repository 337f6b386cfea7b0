// What loops may cost, in time and in memory.
import lockstep {
  Cause, Condition, Expression, Machine, Program, Rules, Signal, assign, contender, emit, exit,
  forever, parallel, pause, race, repeat, send, sequence, trap, wait_for, when, with_signals,
  with_variable,
}
import random
import ./budget { Checks }

type Name = i | m | x | stride | silent | link(Int)
type Action = minus | is_zero | is_spent
type Loops = Program<Name, Int, Action>
type Signals = List<Signal<Name, Int>>

fn compute(_action: Action, arguments: [Int]) -> Int? { arguments[0] - arguments[1] }

fn decide(action: Action, arguments: [Int]) -> Bool? {
  if action == :is_zero { arguments[0] == 0 } else { arguments[0] <= 0 }
}

fn merge(_signal: Name, a: Int, b: Int) -> Int? { a + b }

type Outcome = paused(Signals) | finished(Signals) | refused(List<Cause<Name, Action>>)

const usual_outputs: Signals = [:valued(:m, 0), :flag(:x), :valued(:stride, 0), :flag(:silent)]

fn start(program: Loops, more_outputs: Signals = []) -> Machine<Name, Int, Action> {
  Machine.new(program, [:valued(:i, 0)], usual_outputs + more_outputs)
}

fn step(edit machine: Machine<Name, Int, Action>, inputs: Signals = []) -> Outcome {
  outputs = machine.step(inputs, Rules { compute, decide, merge }) catch refusal {
    return :refused(refusal.causes)
  }

  if machine.is_finished() { :finished(outputs) } else { :paused(outputs) }
}

fn first_step(program: Loops) -> Outcome {
  var machine = start(program)
  step(edit machine)
}

const is_zero: Condition<Name, Int, Action> = :decide(:is_zero, [:variable("left")])

fn take_off(amount: Expression<Name, Int, Action> = :constant(1)) -> Loops {
  assign("left", :compute(:minus, [:variable("left"), amount]))
}

const trillion = 1_000_000_000_000

// Runs the body a number of times, in a repeat that's only ended by an exit.
fn count_down(from: Expression<Name, Int, Action>, take body: Loops = sequence([])) -> Loops {
  pass: Loops = sequence([when(is_zero, exit("done"), body), take_off()])
  with_variable("left", from, trap("done", repeat(trillion, pass)))
}

fn nest(depth: Int, passes: Int) -> Loops {
  var program: Loops = sequence([])
  for _ in 0..depth { program = count_down(:constant(passes), program) }
  program
}

fn try_short_loops_beside_nested_ones(edit checks: Checks) {
  busy: Loops = sequence(List.filled_by(13, at => count_down(:constant(10 * (at + 1)))))
  nested = nest(3, passes: 2)
  loser: Loops = wait_for(:present(:silent), :this_instant)
  programs: List<(Text, Loops)> = [
    ("in place of", sequence([emit(:x), when(:present(:x), busy, nested)])),
    ("before", sequence([emit(:x), when(:present(:x), sequence([busy, nested]))])),
    ("racing", race([contender(emit(:x), busy), contender(loser, nested)])),
  ]

  for (how, program) in programs {
    checks.run("thirteen loops {how} nested ones", 1s, 100, () => {
      first_step(program) == :finished([:flag(:x)])
    })
  }
}

// The emitter that starts these loops comes last, so none is certain to run as it's unfolded.
fn emits_every_link(branches: List<Loops>, count: Size) -> Bool {
  var machine = start(parallel(branches + [emit(:link(0))]), link_flags(count))
  step(edit machine) == :finished(link_flags(count))
}

fn link_flags(count: Size) -> Signals { List.filled_by(count, at => :flag(:link(at))) }

fn try_loops_that_wait_to_start(edit checks: Checks) {
  idle: List<Loops> = List.filled(1000, when(:absent(:link(0)), count_down(:constant(1))))
  nested = count_down(:constant(2), count_down(:constant(10_000)))
  busy: Loops = when(:present(:link(0)), sequence([nested, emit(:link(1))]))
  checks.run("20,000 passes of a loop, beside 1,000 idle ones", 2s, 100, () => {
    emits_every_link(idle + [busy], 2)
  })

  links: List<Loops> = List.filled_by(10_000, at => {
    when(:present(:link(at)), sequence([count_down(:constant(10)), emit(:link(at + 1))]))
  })

  checks.run("a chain of 10,000 loops, each started by the one before", 5s, 300, () => {
    emits_every_link(links, links.size + 1)
  })
}

// Makes some passes, and in one of them, counting from 1, waits for the link before it.
fn link(at: Int, passes: Size, waiting_pass: Int, take extra: Loops = sequence([])) -> Loops {
  wait: Loops = wait_for(:present(:link(at)), :this_instant)
  pass: Loops = sequence([take_off(), when(is_zero, wait), extra])
  body: Loops = sequence([repeat(passes, pass), emit(:link(at + 1))])
  with_variable("left", :constant(waiting_pass), body)
}

fn runs_chain(links: List<Loops>) -> Bool {
  flags = link_flags(links.size + 1)
  var machine = start(sequence([emit(:link(0)), when(:present(:link(0)), parallel(links))]), flags)
  step(edit machine) == :finished(flags)
}

fn try_loops_that_wait_for_each_other(edit checks: Checks) {
  links = List.filled_by(3000, at => link(at, passes: 10, waiting_pass: 3))
  checks.run("a chain of 3,000 loops", 2s, 100, () => runs_chain(links))
  checks.run("that chain reversed", 2s, 100, () => runs_chain(links.reversed()))
}

// Each link declares the flag that it emits, so the links after it are inside that scope.
fn try_a_chain_of_scopes(edit checks: Checks) {
  var rest: Loops = emit(:x)
  for at in reverse 0..15_000 {
    own = link(at, passes: 10, waiting_pass: 3)
    rest = with_signals([:flag(:link(at + 1))], sequence([own, rest]))
  }

  unstarted = start(with_signals([:flag(:link(0))], sequence([emit(:link(0)), rest])))
  checks.run("a chain of 15,000 loops in nested scopes", 2s, 300, () => {
    var machine = copy unstarted
    step(edit machine) == :finished([:flag(:x)])
  })
}

type Piece = signals | variable | trap | branch | test | abort | suspension | race | forever

fn inside(piece: Piece, take body: Loops) -> Loops {
  match piece {
    :signals => with_signals([:flag(:stride)], body)
    :variable => with_variable("spare", :constant(0), body)
    :trap => trap("spare", body)
    :branch => parallel([body, when(:present(:silent), pause())])
    :test => when(:absent(:silent), body)
    :abort => lockstep.weak_abort(:present(:silent), body, from: :this_instant)
    :suspension => lockstep.suspend(:present(:silent), body, :this_instant)
    :race => race([contender(body), contender(pause())])
    :forever => forever(sequence([body, pause()]))
  }
}

// A pass shouldn't pay for the pieces that are around its repeat. Each of these has to wait.
fn try_passes_deep_in_any_piece(edit checks: Checks) {
  pass: Loops = with_signals([:flag(:silent)], when(:absent(:silent), send(:m, :constant(1))))
  loops: Loops = parallel(List.filled(1000, repeat(100, pass)))
  sum: Signals = [:valued(:m, 100_000)]
  for piece in Piece.all {
    var program = copy loops
    for _ in 0..5000 { program = inside(piece, program) }
    checks.run("100,000 passes in 5,000 levels of {piece}", 2s, 300, () => {
      first_step(program) == if piece == :forever { :paused(sum) } else { :finished(sum) }
    })
  }
}

// However loops are ordered, nested, left idle or made to wait, a step should only pay for its code
// and the passes that run. Each of these makes some 20,000 passes.
fn try_random_mixes(edit checks: Checks) {
  for seed in 0..10 {
    var rng = random.new(seed)
    var links = List.filled_by(500, at => {
      extra: Loops = match rng.below(4) {
        0 => when(:present(:silent), nest(rng.below(12), passes: 2))
        1 => when(:absent(:silent), nest(rng.below(3), passes: 1))
        2 => count_down(:constant(rng.below(5)))
        else => sequence([])
      }

      passes = 1 + rng.below(30)
      link(at, passes, 1 + rng.below(passes), extra)
    })

    rng.shuffle(edit links)
    checks.run("random mix {seed} of 500 loops", 2s, 100, () => runs_chain(links))
  }
}

const too_many: Outcome = :refused([:too_many_passes])

fn try_a_missed_exit(edit checks: Checks) {
  program: Loops = sequence([count_down(:value(:i)), emit(:x)])
  checks.run("a count down from -1", 5s, 100, () => {
    var machine = start(program)
    step(edit machine, [:valued(:i, -1)]) == too_many
      and step(edit machine, [:valued(:i, 5)]) == :finished([:flag(:x)])
  })

  checks.run("the longest count down", 10s, 100, () => {
    var within = start(program), beyond = start(program)
    step(edit within, [:valued(:i, 999_999)]) == :finished([:flag(:x)])
      and step(edit beyond, [:valued(:i, 1_000_000)]) == too_many
  })
}

fn ones(count: Size) -> Loops { repeat(count, send(:m, :constant(1))) }

fn try_the_limit(edit checks: Checks) {
  million: Outcome = :finished([:valued(:m, 1_000_000)])
  cases: List<(Text, Loops, Outcome)> = [
    ("1,000,000", ones(1_000_000), million),
    ("1,000,001", ones(1_000_001), too_many),
    ("500,000 twice", parallel([ones(500_000), ones(500_000)]), million),
    ("500,000 and 500,001", parallel([ones(500_000), ones(500_001)]), too_many),
    ("500,001 and 500,000", parallel([ones(500_001), ones(500_000)]), too_many),
    ("1,000 of 999", repeat(1000, ones(999)), :finished([:valued(:m, 999_000)])),
    ("1,000 of 1,000", repeat(1000, ones(1000)), too_many),
  ]

  for (what, program, outcome) in cases {
    checks.run("{what}", 10s, 300, () => first_step(program) == outcome)
    checks.run("{what}, after a test", 10s, 300, () => {
      first_step(when(:absent(:silent), program)) == outcome
    })
  }

  checks.run("600,000 in each of two steps", 10s, 300, () => {
    var machine = start(sequence([ones(600_000), pause(), ones(600_000)]))
    step(edit machine) == :paused([:valued(:m, 600_000)])
      and step(edit machine) == :finished([:valued(:m, 600_000)])
  })

  checks.run("1,000,000 in a pass from an earlier instant", 10s, 300, () => {
    var machine = start(repeat(1, sequence([pause(), ones(1_000_000)])))
    step(edit machine) == :paused([]) and step(edit machine) == million
  })

  checks.run("a trillion that might have run", 1s, 100, () => {
    first_step(when(:absent(:silent), emit(:x), ones(trillion))) == :finished([:flag(:x)])
  })
}

// Returns a program that starts just this many passes, and finishes.
// allow(may-not-terminate): the depth is small, and each call lowers it.
fn shape(passes: Int, depth: Size, edit rng: random.Rng) -> Loops {
  if passes == 0 { return sequence([]) }
  if depth == 0 {
    return match rng.below(3) {
      0 => repeat(passes, sequence([]))
      1 => repeat(passes, when(:present(:silent), pause()))
      else => count_down(:constant(passes - 1))
    }
  }

  share = rng.below(passes)
  inner = depth - 1
  match rng.below(4) {
    0 => sequence([shape(share, inner, edit rng), shape(passes - share, inner, edit rng)])
    1 => parallel([shape(share, inner, edit rng), shape(passes - share, inner, edit rng)])
    2 => when(:absent(:silent), shape(passes, inner, edit rng), shape(share, inner, edit rng))
    else => {
      count = 1 + rng.below(min(passes, 10))
      nested: Loops = repeat(count, shape(passes / count - 1, inner, edit rng))
      sequence([nested, shape(passes % count, inner, edit rng)])
    }
  }
}

fn try_random_shapes_at_the_limit(edit checks: Checks) {
  for seed in 0..10 {
    checks.run("random shapes {seed}, at the limit and beyond", 10s, 100, () => {
      var rng = random.new(seed)
      first_step(shape(1_000_000, 4, edit rng)) == :finished([])
        and first_step(shape(1_000_001, 4, edit rng)) == too_many
        and first_step(shape(trillion, 4, edit rng)) == too_many
    })
  }
}

const endless: Outcome = :refused([:instant_loop("count")])

fn spend(amount: Expression<Name, Int, Action>) -> Loops {
  sequence([when(:decide(:is_spent, [:variable("left")]), exit("done")), take_off(amount)])
}

fn from_twelve(take passes: Loops) -> Loops {
  with_variable("left", :constant(12), trap("done", passes))
}

fn try_an_endless_loop_beside_a_walk(edit checks: Checks) {
  walk = from_twelve(repeat(1_000_000_000, spend(:value(:stride))))
  cases: List<(Text, Loops, Outcome)> = [
    ("an endless loop", forever(spend(:constant(1)), "count"), endless),
    ("that loop mended", repeat(1000, spend(:constant(1))), :finished([:valued(:stride, 4)])),
  ]

  for (what, count, outcome) in cases {
    sender: Loops = sequence([from_twelve(count), send(:stride, :constant(4))])
    checks.run("a walk beside {what}", 1s, 100, () => {
      first_step(parallel([sender, walk])) == outcome
        and first_step(parallel([walk, sender])) == outcome
    })
  }
}

// No repeat may keep an endless loop from being named, even if that has work to do first.
fn try_endless_loops_beside_any_runaway(edit checks: Checks) {
  runaways: List<(Text, Loops)> = [
    ("a plain repeat", ones(trillion)),
    ("one after a test", when(:absent(:silent), ones(trillion))),
    ("one that tests in each pass", repeat(trillion, when(:present(:silent), pause()))),
    ("a nest of short loops", nest(30, passes: 2)),
    ("3,000 missed exits", parallel(List.filled(3000, count_down(:constant(-1))))),
  ]

  delays: List<Loops> = [
    sequence([]),
    when(:present(:silent), pause()),
    sequence(List.filled(30, count_down(:constant(100)))),
    nest(3, passes: 4),
  ]

  slip: Loops = forever(emit(:x), "count")
  for (what, runaway) in runaways {
    for at, delay in delays {
      branches: List<Loops> = [sequence([delay, slip]), runaway]
      programs: List<(Text, Loops)> = [
        ("before", parallel(copy branches)),
        ("after", parallel(branches.reversed())),
        ("late, beside", sequence([repeat(600_000, sequence([])), parallel(branches)])),
      ]

      for (how, program) in programs {
        checks.run("endless loop {at} {how} {what}", 2s, 100, () => first_step(program) == endless)
      }
    }
  }
}

fn waits_in_nest(depth: Int, take innermost: Loops) -> Bool {
  var program = innermost
  for _ in 0..depth { program = repeat(4, program) }
  first_step(parallel([program, when(:absent(:silent), program)])) == :paused([])
}

// These are the costs that README.md gives.
fn try_the_costliest_loops(edit checks: Checks) {
  wait: Loops = wait_for(:present(:silent), :this_instant)
  checks.run("a wait in 12 nested repeats", 1s, 10, () => waits_in_nest(12, wait))
  checks.run("a wait in 1,000 nested repeats", 20s, 1000, () => waits_in_nest(1000, wait))
  checks.run("a pause in 3,000 nested repeats", 1s, 100, () => waits_in_nest(3000, pause()))

  local: Loops = with_signals([:flag(:silent)], when(:present(:silent), emit(:x)))
  checks.run("a runaway with a local signal", 30s, 1000, () => {
    first_step(repeat(trillion, local)) == too_many
  })

  links = List.filled_by(30_000, at => link(at, passes: 10, waiting_pass: 3))
  checks.run("a chain of 30,000 loops", 10s, 1000, () => runs_chain(links))
}

fn main() {
  var checks = Checks.new()
  try_short_loops_beside_nested_ones(edit checks)
  try_loops_that_wait_to_start(edit checks)
  try_loops_that_wait_for_each_other(edit checks)
  try_a_chain_of_scopes(edit checks)
  try_passes_deep_in_any_piece(edit checks)
  try_random_mixes(edit checks)
  try_a_missed_exit(edit checks)
  try_the_limit(edit checks)
  try_random_shapes_at_the_limit(edit checks)
  try_an_endless_loop_beside_a_walk(edit checks)
  try_endless_loops_beside_any_runaway(edit checks)
  try_the_costliest_loops(edit checks)
  checks.finish()
}
