# lockstep

This Stet package is for programs that wait for things, do several at once and get interrupted, such
as an appliance's controller or a game's enemies. They're synchronous reactive programs, in the
style of Esterel.

You assemble a program from small pieces, and advance it one *instant* at a time. Its branches talk
to you and to each other by *signals*, each of which is present or absent for a whole instant. All
the branches see the same signals, so their order makes no difference. If an instant can't be worked
out without guessing, you're told why, and nothing changes.

## A first program

Add the package to your project with `stet add PATH/TO/THIS/FOLDER local/lockstep`. This vending
machine waits for a coin and a button, in either order, and then dispenses. A reset starts it over.

```stet
import local/lockstep { Machine, Program, emit, parallel, restart_on, sequence, wait_for }

type Name = coin | button | reset | dispense

fn main() {
  // The types are those of your signals, values and actions. This program only uses the first.
  program: Program<Name, Int, Text> = restart_on(:present(:reset), sequence([
    parallel([wait_for(:present(:coin)), wait_for(:present(:button))]),
    emit(:dispense),
  ]))

  inputs: List<lockstep.Signal<Name, Int>> = [:flag(:coin), :flag(:button), :flag(:reset)]
  var machine = Machine.new(program, inputs, outputs: [:flag(:dispense)])
  Console.print("{machine.step([])}")                // []
  Console.print("{machine.step([:flag(:button)])}")  // []
  Console.print("{machine.step([:flag(:coin)])}")    // [flag(dispense)]
}
```

`Machine.new` checks the program against its inputs and outputs. Each `step` then runs one instant.
It takes the inputs that are present, and returns the outputs that were emitted. Here the first step
starts the two waits, and the next two end them. `is_finished()` says whether a program has run to
its end. There's a larger example, a microwave oven, in demo/main.stet.

A program is plain data, which you can compare or keep in a JSON record. JSON has room for some 250
levels of nesting, but only for 127 nested aborts or races. To print a program, or a signal that
holds a string or a list, call its `text()`. A machine is a value too, so you can copy one to make
many, or to go back to an earlier instant.

## The pieces

| Combinator | What it does |
|-|-|
| `nothing()`, `pause()`, `halt()` | Finishes now, in the next instant, or never |
| `emit(s)`, `sustain(s)` | Makes a flag present in this instant, or in every instant |
| `send(s, value)` | Makes a valued signal present, with that value |
| `sequence(steps)`, `parallel(branches)` | Runs them in turn, or together until all have finished |
| `race(contenders)`, `contender(body, follow_up)` | Runs the bodies together until one finishes, and then its follow-up |
| `when(condition, then, otherwise)` | Chooses in this instant |
| `wait_for(condition)` | Finishes when the condition holds |
| `forever(body, name)`, `repeat(count, body)` | Loops. Each pass of a `forever` has to pause |
| `abort(trigger, body, handler)` | Stops the body before it runs in that instant |
| `weak_abort(trigger, body, handler)` | Stops the body after it has run in that instant |
| `restart_on(trigger, body)` | Starts the body now, and starts it over at each trigger |
| `whenever(trigger, body)` | The same, after waiting for the first trigger |
| `suspend(condition, body)` | Freezes the body in the instants when the condition holds |
| `trap(label, body)`, `exit(label)` | Leaves a block, once its branches have finished the instant |
| `with_signals(signals, body)` | Declares local signals, which are new at each entry |
| `with_variable(name, initial, body)`, `assign(name, value)` | Keeps data. If one branch assigns a variable, the branches beside it can't use it |

You can leave out `follow_up`, `otherwise`, `name` and `handler`. Waits, aborts and `suspend` ignore
the instant in which they start, unless you pass `from: :this_instant`. The comments in program.stet
give the details of each piece.

- **A condition** is `:present(s)`, `:absent(s)`, `:was_present(s)`, `:decide(action, values)`,
  `:negated(c)`, `:all_of(cs)` or `:any_of(cs)`.
- **A value** is `:constant(v)`, `:value(s)`, `:previous_value(s)`, `:variable(name)` or
  `:compute(action, values)`.

A `repeat` may make many passes in one instant. So **to loop on data,** give one a large count, and
leave it by an `exit`. A step may start at most **1,000,000 passes** (`max_passes`), counting those
of all its repeats, inner and outer alike. One that would start more is refused with
`too_many_passes`. The pass that exits counts, but not those that only might have run, or that
started in an earlier instant.

## Races

A race's bodies run as parallel branches, and the first to finish wins. The others do that instant's
work and are then stopped. The winner's follow-up starts in the same instant, and sees what the
bodies assigned. If a body exits from the race, no follow-up starts. A race without contenders never
finishes.

A follow-up waits until every body has ended the instant. So **it can't emit a signal that a losing
body is waiting for in that instant.** The step would be refused as a paradox.

**Bodies that finish in the same instant all win,** since their order makes no difference. Their
follow-ups run as parallel branches, which can surprise you in two ways.
- If they send the same signal, their values are merged. So sending the winner's number can name a
  winner that doesn't exist. With a `merge` that adds, a tie between 1 and 2 gives 3.
- If one could assign a variable that another uses, the step is refused with `tie_on_variable`. That
  changes nothing, so bodies that only count instants will tie again, which can leave the machine
  refused at every later step.

To avoid a tie, have one contender give way to the other, as the timer does here.

```stet
import local/lockstep {
  Machine, Program, contender, emit, halt, pause, race, repeat, sequence, wait_for, when,
}

type Name = answer | score | too_late
type Quiz = Program<Name, Int, Text>

fn main() {
  timer: Quiz = sequence([repeat(2, pause()), when(:present(:answer), halt())])
  program: Quiz = race([
    contender(wait_for(:present(:answer)), emit(:score)),
    contender(timer, emit(:too_late)),
  ])

  var quiz = Machine.new(program, [:flag(:answer)], [:flag(:score), :flag(:too_late)])
  for _ in 0..2 { _ = quiz.step([]) }
  var unanswered = copy quiz
  Console.print("{quiz.step([:flag(:answer)])}")  // [flag(score)]
  Console.print("{unanswered.step([])}")          // [flag(too_late)]
}
```

## Values and actions

Declare a signal as `:flag(s)` or `:valued(s, initial)`. A valued one keeps its last value while
it's absent. Your own functions give values their meaning, and you pass them to each step as
`Rules`. `compute` and `decide` interpret actions, `fits` says which values each signal may have,
and `merge` combines those that are sent in one instant. They're never called on a path that isn't
taken, apart from `fits` on initial values.

**Have your functions refuse a value that they can't use, and not panic.** In a step that's refused
for an endless loop, what the loop would have gone on to emit counts as absent. So they may be given
a signal's old value, such as an initial 0 to divide by. To refuse, return `none`, or `false` from
`fits`.

```stet
import local/lockstep { Machine, Program, Rules, emit, parallel, send, when }

type Name = damage | flee
type Action = exceeds(Int)

fn merge(_signal: Name, a: Int, b: Int) -> Int? { a + b }

fn decide(action: Action, arguments: [Int]) -> Bool? {
  if action is :exceeds(limit) and arguments is [amount] { amount > limit } else { none }
}

fn main() {
  program: Program<Name, Int, Action> = parallel([
    send(:damage, :constant(4)),
    when(:decide(:exceeds(10), [:value(:damage)]), emit(:flee)),  // This waits for both hits.
    send(:damage, :constant(7)),
  ])

  var enemy = Machine.new(program, inputs: [], outputs: [:valued(:damage, 0), :flag(:flee)])
  outputs = enemy.step([], Rules { decide, merge })
  Console.print("{outputs}")  // [valued(damage, 11), flag(flee)]
}
```

## Saving and restoring

`snapshot()` returns the point that a machine has reached, and `restore` puts a machine at that
point, perhaps in a later run. A snapshot is plain data, which you can compare, or keep in your own
JSON or binary record however deeply the program nests. It holds only what's live, and a fingerprint
of the program. Restoring runs no instant, and leaves the machine's copies alone.

```stet
import json { Json }
import local/lockstep { Machine, Program, Rules, Snapshot, emit, pause, repeat, send, sequence }

type Name = shot | reload
data SaveFile is Json { turret: Snapshot<Name, Int> }

fn new_turret(shots: Size, damage: Int) -> Machine<Name, Int, Text> {
  fire: Program<Name, Int, Text> = sequence([send(:shot, :constant(damage)), pause()])
  program: Program<Name, Int, Text> = sequence([repeat(shots, fire), emit(:reload)])
  Machine.new(program, inputs: [], outputs: [:valued(:shot, 0), :flag(:reload)])
}

fn fits(_signal: Name, damage: Int) -> Bool { damage >= 0 }

fn main() {
  rules = Rules<Name, Int, Text> { fits }
  var turret = new_turret(shots: 5, damage: 10)
  for _ in 0..3 { _ = turret.step([], rules) }
  text = json.encode(SaveFile { turret: turret.snapshot() })

  // The game has been patched since it was saved. Three of the four shots have been fired.
  var patched = new_turret(shots: 4, damage: 20)
  patched.restore(json.decode<SaveFile>(text).turret, rules)
  Console.print("{patched.step([], rules)}")  // [valued(shot, 20)]
  Console.print("{patched.step([], rules)}")  // [flag(reload)]
}
```

The receiving program may have other constants, initial values, actions and repeat counts.
- Live signals and variables keep their saved values. New initial values apply to scopes that are
  entered later, and throughout if the saved machine hadn't started.
- A repeat that's under way counts the passes that it has started toward its new count. If those are
  already enough, the current pass is its last. So **lower counts can cause a tie** in a race that
  never had one, and a tie on a variable can leave the machine refused at every later step.
- Any other difference is refused: in the pieces, their names, or the inputs and outputs and their
  order. The fingerprint takes signals' names as they print, so keep that the same too.
- **Branches are matched by position, so a patch can't reorder them.** That's refused, unless they
  differ only in what may be retuned, and then each takes the saved state of the one that was in its
  place.

`restore` fails with a `RestoreRefusal`, the first of these that applies. The machine is unchanged.

| Refusal | Why |
|-|-|
| `different_program` | The programs differ in something that can't be retuned |
| `damaged` | The program can't be paused at that point, or live data is missing or doesn't belong |
| `wrong_type(s)` | Your `fits` rejected the signal's saved value or its initial one. For an unstarted snapshot, the first step checks instead |

Damage that leaves a well-formed snapshot isn't noticed, such as another value in a variable, and
your own functions and loops are then given that value. It might make them panic, or start too many
passes. **If you don't trust a save, keep a checksum with it,** and check that before restoring it.

A snapshot takes time for what's live, and a restore for the whole program, as copying a machine
does.

## Failures

`Machine.new` fails with a `Mistake` for what's wrong on any input, such as an undeclared signal or
two branches that clash over a variable. `step` fails with a `Refusal` that lists its causes. The
machine is then unchanged, and you can step it again with other inputs.

| Cause | Example |
|-|-|
| `presence_paradox(s)` | `when(:absent(s), emit(s))`. Test `:was_present(s)`, or pause first |
| `value_paradox(s)` | `send(s, :value(s))`. Read `:previous_value(s)` |
| `instant_loop(name)` | `forever(emit(s))` |
| `too_many_passes` | A loop on data missed its exit, so the step would start over 1,000,000 passes |
| `collision(s)`, `wrong_type(s)`, `action_refused(action)` | Your `merge`, `fits`, `compute` or `decide` refused |
| `tie_on_variable(name)` | Two bodies of a race finished together, and both follow-ups assign the variable |
| `not_an_input(s)` | The step was given a signal that isn't an input |

A refusal for too many passes lists no other cause. One for an endless loop stops any long repeats,
so it leaves out the causes that only their further passes would have led to.

## What a step costs

A step's time and memory grow with the code that might run in its instant, and with the number of
inputs and outputs. A small program steps in about a microsecond, and a chain of 100,000 dependent
signals in about a tenth of a second.

- **A `repeat`** takes time for the passes that start and at most one more, however large its count,
  and whatever it waits for. A count down of a million takes about a quarter of a second. Going from
  one that waited to another also takes a moment for each `with_signals` that's around only one.
- **Its memory** doesn't grow with passes that only use variables and emit flags. A pass that sends,
  declares a signal or has to wait keeps some until the step ends. A million passes take about
  100 MB for each `send` in them, and about 500 MB if each declares a signal and tests it.
- **Nested repeats** multiply their passes. Each level may also pay for one more pass of all that's
  inside it, so a very deep nest can cost the square of its depth, even in a step that only waits.
  Twelve levels take under a millisecond, and 1,000 take about a second and 400 MB.
- **Some other deep nests** cost the square of their depth too. Steps of 3,000 nested `restart_on`s
  that watch an output take about 520 MB. Making a machine of 10,000 nested parallels with variables
  takes about 2.5 seconds.
- **A value** is shared by all that read it, so reading it again takes no more memory. But `compute`
  and `decide` are given copies for the length of the call, so each call takes time for its
  arguments' size. A value that your functions make is dropped after its last use, unless it goes to
  a signal, which may keep it until the step ends.

## What's proved and what's tested

The compiler checks what's *proved* for every input. What's *tested* is tried on examples, and
mostly on random programs too, which are compared with a separate, plain interpreter. What's
*checked at run time* would panic if the package had a bug.

- **A refused step or restore leaves the machine exactly as it was.** This is proved.
- **Every branch sees the same signals.** It's proved that a signal has one presence in an instant,
  that every `:present` test gets that answer, and that you're told of just the outputs that are
  present. It's checked at run time that a value never changes once it's known. The other
  conditions, such as `:absent`, are only tested. So is that `:value` and the outputs give you that
  value.
- **A step never guesses.** It's proved that a signal is present only if one of its emitters is
  reached, and absent only once all are ruled out. It's also proved that its value waits for every
  sender, and is the merge of all that was sent. All the proofs about signals cover the emitters
  that the step has found so far. It's checked at run time that no other, such as one in a repeat's
  later pass, emits a signal that's already settled.
- **The order of branches makes no difference.** For a whole program this is only tested. It's
  proved that the order of a signal's emitters doesn't affect its presence. For Ints, it's proved
  that the order of its values doesn't affect their merge, if your `merge` is associative and
  commutative. Nothing checks that it is.
- **Branches can't clash over a variable.** It's proved that `Machine.new` never accepts a program
  in which a parallel's branch, or a race's body, assigns a variable that one beside it uses.
  Refusing tied follow-ups that do so is only tested. So is that `Machine.new` refuses just the
  programs that have a mistake.
- **A step that can't go on is refused, and says why.** It's proved that a step never succeeds with
  work left undone, or after it reaches a fault that it has noted, such as a loop that didn't pause.
  Noting the faults, finding paradoxes and listing the causes are only tested.
- **Every step ends.** This is only tested, as are the costs above. It's proved that a step never
  succeeds with more passes counted than its limit, and only finds too many once it has counted that
  many. That it counts just the passes that start is only tested.
- **Each piece does what this page says.** This is only tested, for scopes, variables, loops,
  preemption and races alike. Two rules for a pair of branches are proved. In parallel, they're done
  with an instant once both are, and end it the same way in either order. In a race, they have a
  winner exactly when one finishes and the other finishes or pauses. That a whole `parallel` or
  `race` follows these rules is only tested.
- **A restored machine does what the saved one would have.** This is only tested, as is retuning.
  It's proved that a restore keeps the machine's program, and leaves it finished just when the
  snapshot says so.
- **A bad snapshot is refused, or gives a machine that doesn't crash or hang.** This is only tested.
  It's proved that a snapshot with another fingerprint is refused, but only tested which programs
  share one. It's also proved that a restore only succeeds if `fits` accepts each saved signal's
  value and, unless the snapshot is unstarted, each initial one.

The proofs about signals and steps start from the engine's own picture of an instant. They don't say
that it's the right picture of your program: which code is reached or ruled out, which declaration a
name stands for, or what's remembered for the next instant. Those are only tested.

Stet proves generic code for the types and rules that it's given. Here those are the demo's, Ints,
and in proved.stet, recursive values that hold floats and Maps, with rules that answer from any
table. For all other types, the compiler checks that working out an instant or a restore can only
read the machine, which is changed afterward. To have the first promise proved for your own types,
write `claim if fails { identical(machine, old machine) }` on a function that calls `step` or
`restore`.

## Working on the package

Start with the comment at the top of engine/instant.stet, which says how a step is worked out. The
claims stand beside the code that they're about. The examples and random programs are in tests/,
with the interpreter in tests/model.tests. The scripts in test/ check the costs, and run this page's
examples from another project. NOTES.md has the rules that must always hold, and the finer ones that
this page leaves out. To check a change, run `stet prove` and `stet test --scripts`.
