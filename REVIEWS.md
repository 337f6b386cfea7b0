# Reviews

## 2027-01-06, at 75e333f

### Bug: a step with under a thousand passes of `repeat` can take more than 12 GB

**Input.** A few short loops that leave by an exit, as `repeat`'s comment advises, run after a test
of an output. The branch that isn't taken has three nested loops of two passes each.

```stet
import local/lockstep {
  Machine, Program, Rules, assign, emit, exit, repeat, sequence, trap, when, with_variable,
}

type P = Program<Int, Int, Text>

fn compute(_action: Text, arguments: [Int]) -> Int? { arguments[0] - 1 }
fn decide(_action: Text, arguments: [Int]) -> Bool? { arguments[0] == 0 }

// Runs the body n times, and then exits.
fn passes(n: Int, body: P = sequence([])) -> P {
  with_variable("left", :constant(n), trap("done", repeat(1000, sequence([
    when(:decide("is zero", [:variable("left")]), exit("done"), body),
    assign("left", :compute("minus one", [:variable("left")])),
  ]))))
}

fn main() {
  busy: P = sequence(List.filled_by(13, at => passes(10 * (at + 1))))  // 10, 20, ... 130
  idle: P = passes(2, passes(2, passes(2)))
  program: P = sequence([emit(0), when(:present(0), busy, idle)])
  var machine = Machine.new(program, [], [:flag(0)])
  outputs = machine.step([], Rules { compute, decide })
  Console.print("{outputs}")
}
```

**The right answer** is `[flag(0)]`, in milliseconds. README.md says that a `repeat` "costs the
passes that run and a few more, however large its count". It adds that nested ones multiply, but the
nested ones here make no passes at all, and the others make 910 in total.

**What it did.**

| Program | Time | Memory |
|-|-|-|
| As above | Killed after 20 s, with no answer | Over 12 GB |
| With 10 busy loops | 4.7 s | 2.5 GB |
| With 5 busy loops, or 150 passes | 1 s | 360 MB |
| With only `busy`, or only `idle`, as the branch that's taken | Under 0.1 s | A few MB |
| With `busy` as one loop of 910 passes | Under 0.1 s | A few MB |

It's as bad if the nested loops run after the busy ones, or are the follow-up of a race's loser:
`race([contender(emit(0), busy), contender(wait_for(:present(1), :this_instant), idle)])`.

### For the owner to decide

These follow from rules in NOTES.md, so they aren't counted as bugs, but each could hurt a user. The
first two bear on its open question about ties.

1. **A tie can name a winner that doesn't exist, with no warning.** One body waits for a, and its
   follow-up sends m 1. Another pauses, and its follow-up sends m 2. With a merge that adds, a
   second step with a gives m as 3. The ticket speaks of one winner.
2. **A tie can leave a machine stuck for good, and a patch can do that to a good save.** Two bodies
   repeat a pause 5 and 9 times, and each follow-up assigns v. Save after four steps, and restore
   with the counts 2 and 3. Neither program ever ties when it's run from the start. The restore is
   accepted, but both timers are now on their last pass, so every later step is refused with
   `tie_on_variable("v")`. Two equal timers get stuck in the same way without a save.
3. **A winner can't emit what a loser is waiting for.** One body waits for the input a, and its
   follow-up emits x. Another waits for x. A step with a is refused as a paradox on x, so that race
   can't be won. Only NOTES.md warns of this, and README.md's section on races doesn't.

### What else was tried, and found right

- 11,750 random programs with races were compared with the same programs written with a trap, exits
  and a flag for each contender. On all 76,900 steps that the longhand accepted, the race gave the
  same outputs and finish. Each machine was saved as JSON and restored between steps.
- A race that's suspended, or strongly or weakly aborted, in the instant that it would be won, and
  the same looping race twice side by side.
- JSON and binary saves with optional values, the largest Int, and names that are empty or hold
  quotes, newlines and emoji.
- 30,000 levels each of scopes, variables, traps, loops, `when`, `suspend`, weak aborts and tied
  races, with a save after each step. Each took 0.2 s or less.

Two costs grow with the square of the depth, but only matter at depths that few users would reach.
`Machine.new` took 37 s for 30,000 nested parallels that each have a branch with a variable, against
0.05 s for a flat list. A step of 3,000 nested `restart_on`s that watch an output took 735 MB.

### What's called proved

In a scratch copy, the claims of engine/instant.stet were all still proved with four slips in it: a
race ignored how all but its first body ended, `:absent` meant present, `:value` and
`:previous_value` were swapped, and outputs had their previous values. So README.md should list
those jobs as only tested. The two claims about `fits` in engine/restoring.stet aren't empty, since
each stopped being proved when its check was skipped.

## 2027-01-06, at 2862f8b

This looked where the review above didn't: at large values, refusals beside long loops, loops that
wait for each other, and older saves. No code has changed since, so that review's bug still stands.
Each program below was built with `stet build`, in a project that imports the package.

### Bug 1: searching a 320 KB variable in a `repeat` takes more than 7 GB

**Input.** An enemy keeps a map of 200 by 200 tiles in a variable, and looks through it for its
target, one tile in each pass. The map is never changed.

```stet
import local/lockstep {
  Machine, Program, Rules, assign, emit, exit, repeat, sequence, trap, when, with_variable,
}

type P = Program<Text, List<Int>, Text>

const tiles = 200 * 200

fn compute(_action: Text, arguments: [List<Int>]) -> List<Int>? { [arguments[0][0] + 1] }
fn decide(_action: Text, arguments: [List<Int>]) -> Bool? { arguments[0][arguments[1][0]] == 1 }

fn main() {
  map = List.filled_by(tiles, at => if at == tiles - 1 { 1 } else { 0 })
  search: P = with_variable("at", :constant([0]), trap("done", repeat(tiles, sequence([
    when(:decide("is target", [:variable("map"), :variable("at")]), exit("done")),
    assign("at", :compute("next", [:variable("at")])),
  ]))))

  program: P = with_variable("map", :value("level"), sequence([search, emit("found")]))
  var machine = Machine.new(program, [:valued("level", [])], [:flag("found")])
  Console.print("{machine.step([:valued("level", map)], Rules { compute, decide }).size}")
}
```

**The right answer** is the one output `found`, in a few MB. README.md says that a step's memory
grows with the code that might run, and that a `repeat` "costs the passes that run and a few more".
Nothing warns against keeping a large value in a variable.

**What it did.**

| Program | Time | Memory |
|-|-|-|
| As above, or with the map as a `:constant` | Killed after 2 s, with no answer | Over 7 GB |
| With 150 by 150 tiles | 1 s | 3.9 GB |
| With 100 by 100 tiles | 0.2 s | 770 MB |
| With 200 by 200, testing `:value("level")` in place of the variable | 0.4 s | 18 MB |

### Bug 2: a step with an `instant_loop` can use up the memory in place of reporting it

**Input.** One branch counts down and then sends a stride of 4, but by a slip it loops with
`forever`. Another walks 12 units at that stride, in a `repeat` with a large count and an exit, as
`repeat`'s comment advises.

```stet
import local/lockstep {
  Machine, Program, Rules, assign, exit, forever, parallel, repeat, send, sequence, trap, when,
  with_variable,
}

type P = Program<Text, Int, Text>

fn compute(_action: Text, arguments: [Int]) -> Int? { arguments[0] - arguments[1] }
fn decide(_action: Text, arguments: [Int]) -> Bool? { arguments[0] <= 0 }

fn pass(amount: lockstep.Expression<Text, Int, Text>) -> P {
  sequence([
    when(:decide("none left", [:variable("left")]), exit("done")),
    assign("left", :compute("minus", [:variable("left"), amount])),
  ])
}

fn from_twelve(passes: P) -> P { with_variable("left", :constant(12), trap("done", passes)) }

fn main() {
  slip: P = from_twelve(forever(pass(:constant(1)), "count"))  // This should be a repeat.
  walk: P = from_twelve(repeat(1_000_000_000, pass(:value("stride"))))
  program: P = parallel([sequence([slip, send("stride", :constant(4))]), walk])
  var machine = Machine.new(program, [], [:valued("stride", 0)])
  Console.print("{machine.step([], Rules { compute, decide }).size}")
}
```

**The right answer** is a prompt refusal with `instant_loop("count")`. SPEC.md says that the step
reports the cause, and NOTES.md says that it's refused "as soon as" such a pass finishes. NOTES.md
does let the stride count as absent in that step, but only as an exception to rule 2. Rule 4, that a
step never spins, has none.

**What it did.** It was killed after 34 s, at over 7 GB, with no answer, so the user never learns of
the slip. With the slip mended, the step succeeds in 0.01 s. With the slip kept, and a count of
1,000 for the walk, it gives the right refusal in 0.01 s.

### Bug 3: 30,000 passes of loops that wait for each other take two minutes

**Input.** Each of 3,000 branches makes ten passes, and in the third it waits for the branch before
it to finish. They start after a test of an output. No loop is nested or has a large count.

```stet
import local/lockstep {
  Machine, Program, Rules, Signal, assign, emit, parallel, repeat, sequence, wait_for, when,
  with_variable,
}

type P = Program<Int, Int, Text>

const count = 3000

fn compute(_action: Text, arguments: [Int]) -> Int? { arguments[0] - 1 }
fn decide(_action: Text, arguments: [Int]) -> Bool? { arguments[0] == 0 }

fn link(at: Int) -> P {
  pass: P = sequence([
    assign("left", :compute("minus one", [:variable("left")])),
    when(:decide("is zero", [:variable("left")]), wait_for(:present(at), :this_instant)),
  ])

  with_variable("left", :constant(3), sequence([repeat(10, pass), emit(at + 1)]))
}

fn main() {
  program: P = sequence([emit(0), when(:present(0), parallel(List.filled_by(count, link)))])
  var machine = Machine.new(program, [], List.filled_by(count + 1, at => Signal<Int, Int>.flag(at)))
  Console.print("{machine.step([], Rules { compute, decide }).size}")
}
```

**The right answer** is all 3,001 flags, in well under a second. README.md says that a `repeat`
"costs the passes that run and a few more". It warns that a step may start over and ask the same
thing "several times", but this takes a thousand times as long as the same passes written out.

**What it did.** The outputs are right, and memory stays under 100 MB, but the time grows with the
square of the number of branches.

| Program | Time |
|-|-|
| As above | 122 s |
| With 1,000 branches | 11 s |
| With 250 branches | 0.7 s |
| With 3,000, and `sequence(List.filled(10, pass))` in place of the `repeat` | 0.12 s |
| With 3,000, waiting in the first pass and not the third | 0.15 s |

### For the owner to decide

README.md or NOTES.md allows each of these, so they aren't counted as bugs, but each could hurt a
user.

1. **An `instant_loop` can end in a panic and not a refusal.** As in bug 2, let the slip come before
   the send of 4, but have the other branch compute 100 divided by that signal. `compute` is given
   the initial 0, and the program stops with `DivZero`, which says nothing of the loop. NOTES.md
   allows the call, but README.md only says that your functions are "never called on a path that
   isn't taken".
2. **A loop on data that misses its exit uses up the memory.** A count down to exactly 0, in a
   `repeat` of a trillion as the tests write it, passed 7 GB in 7 s on an input of -1. SPEC.md wants
   an endless loop reported, and the advised way to loop on data isn't covered. A million passes
   take 240 MB, so a user needs to be told what count is safe.
3. **Nested repeats multiply even when no pass finishes.** Put `wait_for(:present(x), :this_instant)`
   inside twelve nested `repeat(4, …)`, where x is an output that nothing emits. The first step only
   waits, but takes 4.5 s and 6 GB. Eight levels take 25 MB.
4. **JSON's "some 250 levels" are half as many for aborts and races.** `json.encode_deep` refuses a
   program of 128 nested aborts, or of 128 races that each follow up with the next, against 256
   traps or sequences. Every program that it did write read back equal.

### What else was tried, and found right

- The oven took 2,000 steps on random inputs, with a restore after each, both here and at 5512e97,
  from before races. Its outputs, and its program and snapshots as JSON and as bytes, were the same.
- Infinities, NaN, -0.0 and the smallest and largest floats kept their bits through JSON and binary
  saves. A Map of bytes came back from JSON. A binary save was refused wherever it was cut short.
- With optional values, a `none` that was sent, computed or saved wasn't mistaken for a refusal or
  for the initial value.
- A local signal between two `suspend`s had the right `:previous_value` and `:was_present` when
  either froze, with a restore after each step.
- Sixteen tasks each stepped a copy of one machine 50,000 times, without affecting each other. Ten
  million steps of a looping race with a local signal stayed within 13 MB.

As the issue asked, what README.md calls proved wasn't checked again.
