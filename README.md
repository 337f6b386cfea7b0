# lockstep

Synchronous reactive programs for Stet, in the style of Esterel. You assemble a program from small
pieces, and advance it one *instant* at a time, giving it inputs and getting its outputs. Within an
instant all its branches see the same signals, whatever order they're in. It suits an appliance's
controller or a game's enemies.

Add it to your project with `stet add PATH/TO/THIS/FOLDER local/lockstep`.

```stet
import local/lockstep { Machine, Program, emit, parallel, restart_on, sequence, wait_for }

type Name = coin | button | reset | dispense

fn main() {
  // The types are those of your signals, values and actions. This program only uses the first.
  program: Program<Name, Int, Text> = restart_on(:present(:reset), sequence([
    parallel([wait_for(:present(:coin)), wait_for(:present(:button))]),
    emit(:dispense),
  ]))

  inputs: List<lockstep.Signal<Name, Int>> = [:flag(:coin), :flag(:button), :flag(:reset)]
  var machine = Machine.new(program, inputs, outputs: [:flag(:dispense)])
  Console.print("{machine.step([])}")                // []
  Console.print("{machine.step([:flag(:button)])}")  // []
  Console.print("{machine.step([:flag(:coin)])}")    // [flag(dispense)]
}
```

demo/main.stet is a larger example, a microwave oven. A program is plain data, which you can
compare or keep in a JSON record, up to JSON's limit of some 250 levels. To print one, or a signal
that holds a string or a list, call its `text()`. A machine is a value too, so you can copy one to
make many, or to go back to an earlier instant.

## The pieces

| Combinator | What it does |
|-|-|
| `nothing()`, `pause()`, `halt()` | Finishes now, in the next instant, or never |
| `emit(s)`, `sustain(s)` | Makes a flag present in this instant, or in every instant |
| `send(s, value)` | Makes a valued signal present, with that value |
| `sequence(steps)`, `parallel(branches)` | Runs them in turn, or together until all have finished |
| `race(contenders)`, `contender(body, follow_up)` | Runs the bodies together until one finishes, and then its follow-up |
| `when(condition, then, otherwise)` | Chooses in this instant |
| `wait_for(condition)` | Finishes when the condition holds |
| `forever(body, name)`, `repeat(count, body)` | Loops. Each pass of a `forever` has to pause |
| `abort(trigger, body, handler)` | Stops the body before it runs in that instant |
| `weak_abort(trigger, body, handler)` | Stops the body after it has run in that instant |
| `restart_on(trigger, body)` | Starts the body now, and starts it over at each trigger |
| `whenever(trigger, body)` | The same, after waiting for the first trigger |
| `suspend(condition, body)` | Freezes the body in the instants when the condition holds |
| `trap(label, body)`, `exit(label)` | Leaves a block, once its branches have finished the instant |
| `with_signals(signals, body)` | Declares local signals, which are new at each entry |
| `with_variable(name, initial, body)`, `assign(name, value)` | Keeps data. If one branch assigns a variable, the branches beside it can't use it |

`follow_up`, `otherwise`, `name` and `handler` can be left out. Waits, aborts and `suspend` ignore
the instant in which they start, unless you pass `from: :this_instant`. program.stet has the details
of each.

- **A condition** is `:present(s)`, `:absent(s)`, `:was_present(s)`, `:decide(action, values)`,
  `:negated(c)`, `:all_of(cs)` or `:any_of(cs)`.
- **A value** is `:constant(v)`, `:value(s)`, `:previous_value(s)`, `:variable(name)` or
  `:compute(action, values)`.

**To loop on data** within an instant, give a `repeat` a large count, and leave it by an `exit`. A
step may start at most **1,000,000 passes** (`max_passes`), counting those of all its repeats, inner
and outer alike. One that would start more is refused with `too_many_passes`. The pass that exits
counts, but not those that only might have run, or that started in an earlier instant.

## Races

A race's bodies run as parallel branches, and the first to finish wins. The others do that instant's
work and are then stopped. The winner's follow-up starts in the same instant, and sees what the
bodies assigned. If a body exits from the race, no follow-up starts. A race without contenders never
finishes.

**Bodies that finish in the same instant all win,** since their order makes no difference. Their
follow-ups run as parallel branches, and the step is refused if one of those could assign a variable
that another uses. To favor one contender, have the other give way, as the timer does here.

```stet
import local/lockstep {
  Machine, Program, contender, emit, halt, pause, race, repeat, sequence, wait_for, when,
}

type Name = answer | score | too_late
type Quiz = Program<Name, Int, Text>

fn main() {
  timer: Quiz = sequence([repeat(2, pause()), when(:present(:answer), halt())])
  program: Quiz = race([
    contender(wait_for(:present(:answer)), emit(:score)),
    contender(timer, emit(:too_late)),
  ])

  var quiz = Machine.new(program, [:flag(:answer)], [:flag(:score), :flag(:too_late)])
  for _ in 0..2 { _ = quiz.step([]) }
  var unanswered = copy quiz
  Console.print("{quiz.step([:flag(:answer)])}")  // [flag(score)]
  Console.print("{unanswered.step([])}")          // [flag(too_late)]
}
```

## Values and actions

Declare a signal as `:flag(s)` or `:valued(s, initial)`. A valued one keeps its last value while
it's absent. Your own functions give values their meaning, and you pass them to each step as
`Rules`. `compute` and `decide` interpret actions, `fits` says which values each signal may have,
and `merge` combines those that are sent in one instant. They're never called on a path that isn't
taken, apart from `fits` on initial values.

```stet
import local/lockstep { Machine, Program, Rules, emit, parallel, send, when }

type Name = damage | flee
type Action = exceeds(Int)

fn merge(_signal: Name, a: Int, b: Int) -> Int? { a + b }

fn decide(action: Action, arguments: [Int]) -> Bool? {
  if action is :exceeds(limit) and arguments is [amount] { amount > limit } else { none }
}

fn main() {
  program: Program<Name, Int, Action> = parallel([
    send(:damage, :constant(4)),
    when(:decide(:exceeds(10), [:value(:damage)]), emit(:flee)),  // This waits for both hits.
    send(:damage, :constant(7)),
  ])

  var enemy = Machine.new(program, inputs: [], outputs: [:valued(:damage, 0), :flag(:flee)])
  outputs = enemy.step([], Rules { decide, merge })
  Console.print("{outputs}")  // [valued(damage, 11), flag(flee)]
}
```

## Saving and restoring

`snapshot()` returns the point that a machine has reached, and `restore` puts a machine at that
point, perhaps in a later run. A snapshot is plain data, which you can compare, or keep in your own
JSON or binary record however deeply the program nests. It holds only what's live, and a fingerprint
of the program. Restoring runs no instant, and leaves the machine's copies alone.

```stet
import json { Json }
import local/lockstep { Machine, Program, Rules, Snapshot, emit, pause, repeat, send, sequence }

type Name = shot | reload
data SaveFile is Json { turret: Snapshot<Name, Int> }

fn new_turret(shots: Size, damage: Int) -> Machine<Name, Int, Text> {
  fire: Program<Name, Int, Text> = sequence([send(:shot, :constant(damage)), pause()])
  program: Program<Name, Int, Text> = sequence([repeat(shots, fire), emit(:reload)])
  Machine.new(program, inputs: [], outputs: [:valued(:shot, 0), :flag(:reload)])
}

fn fits(_signal: Name, damage: Int) -> Bool { damage >= 0 }

fn main() {
  rules = Rules<Name, Int, Text> { fits }
  var turret = new_turret(shots: 5, damage: 10)
  for _ in 0..3 { _ = turret.step([], rules) }
  text = json.encode(SaveFile { turret: turret.snapshot() })

  // The game has been patched since it was saved. Three of the four shots have been fired.
  var patched = new_turret(shots: 4, damage: 20)
  patched.restore(json.decode<SaveFile>(text).turret, rules)
  Console.print("{patched.step([], rules)}")  // [valued(shot, 20)]
  Console.print("{patched.step([], rules)}")  // [flag(reload)]
}
```

The receiving program may have other constants, initial values, actions and repeat counts.
- Live signals and variables keep their saved values. New initial values apply to scopes that are
  entered later, and throughout if the saved machine hadn't started.
- A repeat that's under way counts the passes that it has started toward its new count. If those are
  already enough, the current pass is its last.
- Any other difference is refused: in the pieces, their names, or the inputs and outputs and their
  order. The fingerprint takes signals' names as they print, so keep that the same too.
- **Branches are matched by position, so a patch can't reorder them.** That's refused, unless they
  differ only in what may be retuned, and then each takes the saved state of the one that was in its
  place.

`restore` fails with a `RestoreRefusal`, the first of these that applies. The machine is unchanged.

| Refusal | Why |
|-|-|
| `different_program` | The programs differ in something that can't be retuned |
| `damaged` | The program can't be paused at that point, or live data is missing or doesn't belong |
| `wrong_type(s)` | Your `fits` rejected the signal's saved value or its initial one. For an unstarted snapshot, the first step checks instead |

Damage that leaves a well-formed snapshot isn't noticed, such as another value in a variable, and
your own functions and loops are then given that value. **If you don't trust a save, keep a checksum
with it,** and check that before you restore it.

A snapshot takes time for what's live, and a restore for the whole program, as copying a machine
does.

## Failures

`Machine.new` fails with a `Mistake` for what's wrong on any input, such as an undeclared signal or
two branches that clash over a variable. `step` fails with a `Refusal` that lists its causes. The
machine is then unchanged, and you can step it again with other inputs.

| Cause | Example |
|-|-|
| `presence_paradox(s)` | `when(:absent(s), emit(s))`. Test `:was_present(s)`, or pause first |
| `value_paradox(s)` | `send(s, :value(s))`. Read `:previous_value(s)` |
| `instant_loop(name)` | `forever(emit(s))` |
| `too_many_passes` | A loop on data missed its exit, so the step would start over 1,000,000 passes |
| `collision(s)`, `wrong_type(s)`, `action_refused(action)` | Your `merge`, `fits`, `compute` or `decide` refused |
| `tie_on_variable(name)` | Two bodies of a race finished together, and both follow-ups assign the variable |
| `not_an_input(s)` | The step was given a signal that isn't an input |

A refusal for too many passes lists no other cause. One for an endless loop stops any long repeats,
so it leaves out the causes that only their further passes would have led to.

## What a step costs

A step turns the code that might run in its instant into a circuit, and lets that settle. Its time
and memory grow with that code, and with the number of inputs and outputs. A small program steps in
about a microsecond, and a chain of 100,000 dependent signals in about a tenth of a second.

- **A `repeat`** takes time for the passes that start and at most one more, however large its count,
  and whatever it waits for. A count down of a million takes about a quarter of a second. Going from
  one that waited to another also takes a moment for each `with_signals` that's around only one.
- **Its memory** doesn't grow with passes that only use variables and emit flags. A pass that sends,
  declares a signal or has to wait keeps some until the step ends. A million passes take about
  100 MB for each `send` in them, and about 500 MB if each declares a signal and tests it.
- **Nested repeats** multiply their passes. Each level may also pay for one more pass of all that's
  inside it, so a very deep nest can cost the square of its depth, even in a step that only waits.
  Twelve levels take under a millisecond, and 1,000 take about a second and 400 MB.
- **A value** is shared by all that read it, so reading it again takes no more memory. But `compute`
  and `decide` are given copies for the length of the call, so each call takes time for its
  arguments' size. A value that your functions make is dropped after its last use, unless it goes to
  a signal, which may keep it until the step ends.

## What's proved and what's tested

**Proved, of signals** (engine/instant.stet and its parts):
- A signal has one presence in an instant. It's present only if one of its emitters is reached, and
  absent only once all are ruled out. Every `:present` test gets that answer, and the caller is told
  of just the outputs that are present. The other conditions, such as `:absent`, are only tested.
  This is about the emitters that are in the circuit by then. A repeat's passes may be added later,
  and it's checked at run time that none of them emits a signal that's already settled.
- A signal has no value until each of its senders has sent one or been ruled out. If any were sent,
  its value is the merge of them all. That `:value` and the step's outputs give you this value is
  only tested.
- The order of the emitters doesn't affect a presence. Nor does the order of the values affect their
  merge, if your `merge` is associative and commutative (engine/merging.stet, checked for Ints).

**Proved, of a pair of branches** (engine/ends.stet):
- Two parallel branches are done with an instant once both are. Their order doesn't affect whether
  the pair finishes, pauses or exits.
- Two racing bodies have a winner exactly when one finishes and the other finishes or pauses. They
  race on exactly when both pause.

That a whole `parallel` or `race` follows these rules is only tested, even if it has just two
branches. So is what happens after a win: which follow-ups start, and that the losers stop.

**Proved, of the circuit** (engine/circuit.stet), whose gates stand for facts such as "this `emit`
is reached":
- It never guesses. A gate is decided only when its inputs force it, or by work that's due, such as
  a call of your `decide`. Gates on a cycle can't justify each other, and no decision ever changes.
- Leaving out a gate whose answer is already known makes no difference.
- It settles as far as it can. A step only stops settling once no gate is forced and all the work
  that's due has been done, unless the step is refused.
- Two circuits with the same gates, and the same answers from that work, reach the same decisions,
  in whatever order the gates were added and visited.

**Proved, of a machine** (lockstep.stet and engine/instant.stet):
- `Machine.new` never accepts a program in which a parallel's branch, or a race's body, assigns a
  variable that one beside it uses. Refusing tied follow-ups that do so is only tested.
- A step never succeeds while work is still due, or if it reaches a fault that the engine has noted,
  such as a loop that didn't pause. Noting the faults, and finding paradoxes, are only tested.
- A step never succeeds with more passes counted than its limit, and only finds that there are too
  many once it has counted that many. That it counts just the passes that start is only tested.
- A refused step leaves the machine exactly as it was.

**Proved, of a restore** (lockstep.stet and engine/restoring.stet):
- A refused restore leaves the machine exactly as it was, and no restore changes its program.
- A snapshot whose fingerprint isn't the machine's is refused as from a different program. Which
  programs have the same fingerprint is only tested.
- A restore only succeeds if `fits` accepts each signal's value in the snapshot and, unless the
  snapshot is unstarted, each signal's initial value.
- The machine is then finished if the snapshot says so, and not otherwise.

Stet proves generic code for the types and rules that it's given. Here those are the demo's, Ints,
and in proved.stet, recursive values that hold floats and Maps, with rules that answer from any
table. For all other types, the compiler checks that working out an instant or a restore can only
read the machine, which is changed afterward. To have the claim proved for your own types, write
`claim if fails { identical(machine, old machine) }` on a function that calls `step` or `restore`.

**Where the proofs stop.** They don't say that a program is turned into the right circuit: which
code is reached or ruled out, which declaration of a signal a name stands for, what's remembered for
the next instant, or what a refusal lists. Nor do they say that a whole step ends, or that two
orders of a whole program give the same result. So these are **only tested,** by examples and on
random programs, which use every kind of piece, can finish, and get bad and repeated inputs:
- Outputs, refusals and finishing match those of a separate, plain interpreter (tests/model.tests),
  down to which signals a paradox is blamed on. That covers scopes, variables, preemption, races and
  their ties, and the counting of passes, for which the limit is lowered.
- A `repeat` does what its passes would if they were written out (tests/unrolling.tests).
- The time and memory that loops and large values take, the limit on passes at its real size, and
  that an endless loop is named beside a runaway repeat (test/loop_costs.stet and
  test/large_values.stet, which have their own programs).
- Every branch sees the presence and the value that the caller is told.
- Reordering branches, contenders or inputs changes neither the outputs nor the refusals.
- A strong abort or a suspension silences its body, and a weak abort or an exit changes none of the
  instant's work.
- A race starts just the follow-ups of the bodies that have finished, and its bodies do nothing in
  later instants.
- `Machine.new` refuses just those programs that have a mistake, and names one that they have
  (tests/mistakes.tests).
- A snapshot is accepted by its own program, and the restored machine then does just what the saved
  one would have (tests/restoring.tests). In a retuned program, it does what the interpreter does.
- A damaged snapshot is refused, or gives a machine whose steps don't crash or hang
  (tests/damage.tests and test/saved_oven.sh).

**Checked at run time,** on every step, where a bug in the engine would panic:
- A signal's value never changes once it's known, so every reader gets the same one.
- No emitter is reached after its signal has been found absent or given its value, and every signal
  is wired up before the step ends. The proofs about signals rest on this check and the one above.
- Nothing is read before it's known, and the engine's indexes are in range.

Nothing checks that your `merge` is associative and commutative.
