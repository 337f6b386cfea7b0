# Notes

## Open questions about the spec
- **Which loops "would restart endlessly"?** Once a loop can test data, that can't be decided in
  general. A step is refused as soon as one pass of a `forever` starts and finishes in the same
  instant, even if a variable would have ended the loop a few passes later. `repeat` has a count,
  so it may make many passes in one instant, and is the way to write such a loop. The alternative
  is to let a `forever` run up to a limit that the caller gives.
- **Should a refusal for such a loop list other causes too?** It does. The loop stops after its one
  pass, and the rest of the instant is worked out as if nothing more came of it. So a signal that a
  later pass, or the code after the loop, would have emitted counts as absent. Your functions may be
  called on that basis, and may add causes that go away once the loop is mended. The alternative is
  to list only the loop, which would hide the causes that have nothing to do with it.
- **Is the order of a refusal's causes part of the result?** They're sorted by their messages. If
  your `Shown` gives two signals or actions the same text, nothing is left to sort those by, so
  reordering branches can swap them. The causes themselves stay the same, and so does the refusal's
  text. Many different actions that print alike also take quadratic time to list. The alternative is
  to require that signals and actions are `Ordered`.
- **How deep may a program nest?** There's no limit but the stack. With an ordinary one, 30,000
  levels work, and 100,000 nested parallels make `Machine.new` panic. Building a sequence or a
  parallel from one list avoids that. The alternative is a fixed limit, with a `Mistake` for it.

## Rules that must always hold
1. Within an instant, all my branches see the same presence and the same value for a signal.
2. A signal is never taken as absent while something could still emit it, and I never read a value
   that is missing one of the instant's emissions.
3. Reordering my parallel branches changes nothing, as long as my merge is associative and
   commutative.
4. A step never guesses and never spins. If it can't go on, it tells me why, and if it can go on
   without guessing, it does.
5. A step that is refused leaves my machine exactly as it was.
6. A strong abort or a suspension keeps its body from doing anything in that instant, and a weak
   abort or an exit lets the instant's work finish first.
7. A local signal or variable is seen only inside its scope, and starts afresh each time that the
   scope is entered.

## Other rules that a user would notice
- Nothing is assumed about code that might not run. So `when(:present(x), emit(x), emit(x))` is a
  paradox, though both paths emit x.
- A sequence waits for each value that it reads. So reading a signal's value and then sending that
  signal in the same instant is a paradox, even if what's sent doesn't depend on what was read.
- A valued signal is present as soon as control reaches a `send`, even if the value has to wait.
- A paradox names every signal on its cycle, including those that only code which might run would
  test or read. A cycle that also waits for another cycle, or for work that was refused, isn't
  named.
- A name is an input or an output, never both, and a program can't emit an input.
- Bad inputs, and at the first step any initial values that don't fit, are refused before the
  program runs. That refusal lists only those causes.
- `Machine.new` reports the first mistake that it meets, so with several, which one that is depends
  on the program's order.
- `fits` isn't asked about variables, or about the values in the middle of a merge.
