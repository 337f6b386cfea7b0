# Notes

## Open questions about the spec
None.

## Rules that must always hold
1. Within an instant, all my branches see the same presence and the same value for a signal.
2. A signal is never taken as absent while something could still emit it, and I never read a value
   that is missing one of the instant's emissions. The only exception is in a step that's refused
   for an endless loop, as described below.
3. Reordering my parallel branches changes nothing, as long as my merge is associative and
   commutative. That includes the causes of a refusal, even at the limit on passes.
4. A step never guesses and never spins, however large a repeat's count. If it can go on without
   guessing, and within the limit on passes, it gives its outputs. Otherwise it tells me why not.
5. A step or a restore that is refused leaves my machine exactly as it was.
6. A strong abort or a suspension keeps its body from doing anything in that instant, and a weak
   abort or an exit lets the instant's work finish first.
7. A local signal or variable is seen only inside its scope, and starts afresh each time that the
   scope is entered.
8. No follow-up in a race starts unless its own body has finished. Once the race is won, its bodies
   do nothing in any later instant, unless it's started again.
9. A machine restored from a snapshot of the same program gives exactly the outputs, refusals and
   finish that the saved machine would have given, on any later inputs.
10. A save from an earlier version of the package still restores, and runs on as it did. The limit
    on passes applies to it too, as does the rule below on what an endless loop's refusal lists.
11. No snapshot, however damaged, makes a restore or a later step crash, spin or break another of
    these rules. That doesn't cover what my own functions or loops do with a variable's damaged
    value.

## Other rules that a user would notice

### Making a machine
- A name is an input or an output, never both, and a program can't emit an input.
- `Machine.new` reports the first mistake that it meets, so with several, which one that is depends
  on the program's order.
- Nesting is limited only by the stack. With an ordinary one, 30,000 levels work, and 300,000 nested
  parallels make `Machine.new` panic.

### Taking a step
- Bad inputs, and at the first step any initial values that don't fit, are refused before the
  program runs. That refusal lists only those causes.
- `fits` isn't asked about variables, in a step or a restore, or about the values in the middle of a
  merge.
- A valued signal is present as soon as control reaches a `send`, even if the value has to wait.
- A sequence waits for each value that it reads. So reading a signal's value and then sending that
  signal in the same instant is a paradox, even if what's sent doesn't depend on what was read.
- Nothing is assumed about code that might not run. So `when(:present(x), emit(x), emit(x))` is a
  paradox, though both paths emit x.
- A paradox names every signal on its cycle, including those that only code which might run would
  test or read. A cycle that also waits for another cycle, or for work that was refused, isn't
  named.
- A loop is endless as soon as one pass of a `forever` starts and finishes in the same instant, even
  if a variable would have ended it later. It stops after that pass, and the refusal may list causes
  that follow from what it didn't emit. Each repeat still gets at least 1,000 passes, or with over
  100 repeats, an equal share of 100,000 and at least one. Long repeats take turns, so the loop is
  named in place of too many passes, unless the limit is used up before it's reached or in the same
  turn.
- A race's follow-ups may use the same variables as each other and as its bodies. A tie on one is
  judged from all of their code, whether or not it would run. None of them then starts, and the
  refusal names each such variable.
- A refusal's causes are sorted by their messages. Those with the same message have no promised
  order, and many different actions that print alike take quadratic time to list.

### Restoring
- Programs are compared as they're written. The names of traps, loops and variables count, and
  `:absent(s)` isn't `:negated(:present(s))`. In a variable's initial value, only the constants and
  actions may be retuned.
- The names of inputs, outputs and live signals are compared exactly. Renaming another local signal
  throughout, to a name that prints alike, isn't noticed.
- An input or an output is live from the first step, so a restored one keeps its old initial value
  even if it was never sent.
- A repeat remembers all the passes that it has started, even beyond a lowered count, so they still
  count if it's saved again and the count is raised.
- A finished machine has nothing live, so all of a program's finished machines give equal snapshots.
- A snapshot is damaged if it has a branch finished that can never finish, or has got past such a
  step of a sequence or such a body of a race. That's judged from the pieces alone, as if any
  condition could go either way, any exit or handler could be reached, and any repeat could have had
  any count. It's also damaged unless a running race has either all its bodies running, or only
  follow-ups that could have started together. Whether branches are in step with each other isn't
  judged.
- If `fits` rejects several values, a restore names the first saved one, or else the first initial
  one, in the order of their declarations.
