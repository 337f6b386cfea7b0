# Reviews

## 2027-01-06, at 75e333f

### Bug: a step with under a thousand passes of `repeat` can take more than 12 GB

**Input.** A few short loops that leave by an exit, as `repeat`'s comment advises, run after a test
of an output. The branch that isn't taken has three nested loops of two passes each.

```stet
import local/lockstep {
  Machine, Program, Rules, assign, emit, exit, repeat, sequence, trap, when, with_variable,
}

type P = Program<Int, Int, Text>

fn compute(_action: Text, arguments: [Int]) -> Int? { arguments[0] - 1 }
fn decide(_action: Text, arguments: [Int]) -> Bool? { arguments[0] == 0 }

// Runs the body n times, and then exits.
fn passes(n: Int, body: P = sequence([])) -> P {
  with_variable("left", :constant(n), trap("done", repeat(1000, sequence([
    when(:decide("is zero", [:variable("left")]), exit("done"), body),
    assign("left", :compute("minus one", [:variable("left")])),
  ]))))
}

fn main() {
  busy: P = sequence(List.filled_by(13, at => passes(10 * (at + 1))))  // 10, 20, ... 130
  idle: P = passes(2, passes(2, passes(2)))
  program: P = sequence([emit(0), when(:present(0), busy, idle)])
  var machine = Machine.new(program, [], [:flag(0)])
  outputs = machine.step([], Rules { compute, decide })
  Console.print("{outputs}")
}
```

**The right answer** is `[flag(0)]`, in milliseconds. README.md says that a `repeat` "costs the
passes that run and a few more, however large its count". It adds that nested ones multiply, but the
nested ones here make no passes at all, and the others make 910 in total.

**What it did.**

| Program | Time | Memory |
|-|-|-|
| As above | Killed after 20 s, with no answer | Over 12 GB |
| With 10 busy loops | 4.7 s | 2.5 GB |
| With 5 busy loops, or 150 passes | 1 s | 360 MB |
| With only `busy`, or only `idle`, as the branch that's taken | Under 0.1 s | A few MB |
| With `busy` as one loop of 910 passes | Under 0.1 s | A few MB |

It's as bad if the nested loops run after the busy ones, or are the follow-up of a race's loser:
`race([contender(emit(0), busy), contender(wait_for(:present(1), :this_instant), idle)])`.

### For the owner to decide

These follow from rules in NOTES.md, so they aren't counted as bugs, but each could hurt a user. The
first two bear on its open question about ties.

1. **A tie can name a winner that doesn't exist, with no warning.** One body waits for a, and its
   follow-up sends m 1. Another pauses, and its follow-up sends m 2. With a merge that adds, a
   second step with a gives m as 3. The ticket speaks of one winner.
2. **A tie can leave a machine stuck for good, and a patch can do that to a good save.** Two bodies
   repeat a pause 5 and 9 times, and each follow-up assigns v. Save after four steps, and restore
   with the counts 2 and 3. Neither program ever ties when it's run from the start. The restore is
   accepted, but both timers are now on their last pass, so every later step is refused with
   `tie_on_variable("v")`. Two equal timers get stuck in the same way without a save.
3. **A winner can't emit what a loser is waiting for.** One body waits for the input a, and its
   follow-up emits x. Another waits for x. A step with a is refused as a paradox on x, so that race
   can't be won. Only NOTES.md warns of this, and README.md's section on races doesn't.

### What else was tried, and found right

- 11,750 random programs with races were compared with the same programs written with a trap, exits
  and a flag for each contender. On all 76,900 steps that the longhand accepted, the race gave the
  same outputs and finish. Each machine was saved as JSON and restored between steps.
- A race that's suspended, or strongly or weakly aborted, in the instant that it would be won, and
  the same looping race twice side by side.
- JSON and binary saves with optional values, the largest Int, and names that are empty or hold
  quotes, newlines and emoji.
- 30,000 levels each of scopes, variables, traps, loops, `when`, `suspend`, weak aborts and tied
  races, with a save after each step. Each took 0.2 s or less.

Two costs grow with the square of the depth, but only matter at depths that few users would reach.
`Machine.new` took 37 s for 30,000 nested parallels that each have a branch with a variable, against
0.05 s for a flat list. A step of 3,000 nested `restart_on`s that watch an output took 735 MB.

### What's called proved

In a scratch copy, the claims of engine/instant.stet were all still proved with four slips in it: a
race ignored how all but its first body ended, `:absent` meant present, `:value` and
`:previous_value` were swapped, and outputs had their previous values. So README.md should list
those jobs as only tested. The two claims about `fits` in engine/restoring.stet aren't empty, since
each stopped being proved when its check was skipped.
