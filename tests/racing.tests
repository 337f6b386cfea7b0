// Races, and which of their follow-ups run.
import lockstep {
  Contender, Refusal, Rules, assign, contender, emit, exit, forever, halt, nothing, pause, race,
  repeat, send, sequence, sustain, trap, wait_for, when, with_variable,
}
import ./helpers { Action, Name, Sample, after, play, play_on, restored, resume, start }

fn answer_or_timeout(count: Size) -> Sample {
  race([contender(wait_for(:present(:a)), emit(:x)), contender(repeat(count, pause()), emit(:y))])
}

test "the first body to finish has its follow-up run" {
  expect play(answer_or_timeout(3), "- a") == "- x end"
  expect play(answer_or_timeout(3), "- - - -") == "- - - y end"
}

fn slow_follow_up() -> Sample {
  race([
    contender(sustain(:z), emit(:y)),
    contender(pause(), sequence([emit(:x), pause(), emit(:x)])),
  ])
}

test "the losers do that instant's work, and are then stopped" {
  expect play(slow_follow_up(), "- - -") == "z x,z x end"
}

test "a race can be won in its first instant" {
  loser: Sample = sequence([emit(:z), pause(), emit(:z)])
  expect play(race([contender(loser, emit(:y)), contender(nothing(), emit(:x))]), "-") == "x,z end"
}

test "a race without contenders never finishes" {
  expect play(race([]), "- ".repeat(100)) == "- ".repeat(100).trim()
}

test "an exit from a body beats a win, whatever its label" {
  label: Text = each("race", "won", "")
  racing: Sample = race([
    contender(sequence([wait_for(:present(:a)), exit(label)]), emit(:y)),
    contender(sequence([pause(), pause()]), emit(:x)),
  ])

  program: Sample = sequence([trap(label, racing), emit(:z)])
  expect play(program, "- - -") == "- - x,z end"
  expect play(program, "- - a") == "- - z end"
}

test "an exit from a follow-up goes to the trap around the race" {
  racing: Sample = race([contender(halt()), contender(pause(), exit("outer"))])
  program: Sample = trap("outer", sequence([trap("inner", racing), emit(:x)]))
  expect play(sequence([program, emit(:y)]), "- -") == "- y end"
  expect start(racing) fails :exit_outside_trap("outer")
}

fn beside_an_assignment(body: Sample) -> Sample {
  with_variable(
    "v",
    :constant(0),
    race([
      contender(sequence([assign("v", :constant(7)), halt()])),
      contender(body, send(:m, :variable("v"))),
    ]),
  )
}

test "a follow-up sees what the bodies assigned, and they can't share it with each other" {
  expect play(beside_an_assignment(pause()), "- -") == "- m=7 end"
  reader: Sample = sequence([pause(), send(:n, :variable("v"))])
  expect start(beside_an_assignment(reader)) fails :shared_variable("v")
}

test "it even sees what a loser assigns after waiting for a signal in that instant" {
  racing: Sample = race([
    contender(nothing(), send(:m, :variable("v"))),
    contender(sequence([when(:absent(:x), assign("v", :constant(7))), halt()])),
  ])

  expect play(with_variable("v", :constant(0), racing), "-") == "m=7 end"
}

test "a loop starts a race again" {
  racing: Sample =
    race([contender(wait_for(:present(:a)), emit(:x)), contender(wait_for(:present(:b)), emit(:y))])

  expect play(forever(racing), "- a b - a") == "- x y - x"
}

test "bodies that finish together all win, in either order" {
  expect play(answer_or_timeout(3), "- - - a") == "- - - x,y end"

  contenders: List<Contender<Name, Int, Action>> = [
    contender(pause(), sequence([emit(:x), pause(), emit(:x)])),
    contender(pause(), emit(:y)),
    contender(halt(), emit(:z)),
  ]

  expect play(race(each(copy contenders, contenders.reversed())), "- - -") == "- x,y x end"
}

test "what tied follow-ups send to one signal is merged, so it can name a winner that doesn't exist" {
  program: Sample = race([
    contender(wait_for(:present(:a)), send(:m, :constant(1))),
    contender(pause(), send(:m, :constant(2))),
  ])

  expect play(program, "- a") == "- m=3 end"

  var machine = after(program, "-")
  never_merging = Rules<Name, Int, Action> {}
  expect machine.step([:flag(:a)], never_merging) fails Refusal { causes: [:collision(:m)] }
  expect machine.step([], never_merging) == [:valued(:m, 2)] and machine.is_finished()
}

fn scoring(on_a: Sample, on_b: Sample) -> Sample {
  racing: Sample = race([
    contender(wait_for(:present(:a)), on_a),
    contender(wait_for(:present(:b)), on_b),
    contender(wait_for(:present(:c)), emit(:z)),
  ])

  with_variable("v", :constant(0), sequence([racing, send(:m, :variable("v"))]))
}

test "follow-ups can share a variable, and only a tie between them is refused" {
  writer: Sample = assign("v", :constant(1))
  other: Sample = each(assign("v", :constant(2)), sequence([pause(), send(:n, :variable("v"))]))
  var machine = after(each(scoring(writer, other), scoring(other, writer)), "-")
  before = machine.snapshot()
  expect machine.step([:flag(:a), :flag(:b)]) fails Refusal { causes: [:tie_on_variable("v")] }
  expect machine.snapshot() == before
  expect play(scoring(writer, other), "- a") == "- m=1 end"
  expect play(scoring(writer, other), "- a,c") == "- z,m=1 end"
}

test "tied follow-ups can both read a variable, or each have their own" {
  reader: Sample = send(:n, :compute(:add, [:variable("v"), :constant(1)]))
  expect play(scoring(reader, reader), "- a,b") == "- m=0,n=2 end"
  own: Sample = with_variable("v", :constant(0), sequence([assign("v", :constant(2)), reader]))
  expect play(scoring(own, own), "- a,b") == "- m=0,n=6 end"
}

test "an exit in the same instant leaves no tie to refuse" {
  writer: Contender<Name, Int, Action> = contender(nothing(), assign("v", :constant(1)))
  racing: Sample = race([writer, writer, contender(exit("out"))])
  expect play(with_variable("v", :constant(0), trap("out", racing)), "-") == "- end"
}

test "a follow-up can't emit what a body is waiting for" {
  listener: Sample = sequence([when(:present(:x), emit(:y)), halt()])
  var machine = start(race([contender(listener), contender(nothing(), emit(:x))]))
  expect machine.step([]) fails Refusal { causes: [:presence_paradox(:x)] }
}

test "follow-ups that all pause rule out what comes after, before the winner is known" {
  racing: Sample =
    race([contender(wait_for(:absent(:x)), pause()), contender(wait_for(:present(:y)), pause())])

  expect play(sequence([racing, emit(:x), emit(:y)]), "- - -") == "- - x,y end"
}

test "a race is saved, restored and retuned" {
  saved = after(answer_or_timeout(3), "- -")
  expect resume(answer_or_timeout(3), saved, "- -") == "- y end"
  expect resume(answer_or_timeout(2), saved, "-") == "y end"
  expect resume(slow_follow_up(), after(slow_follow_up(), "- -"), "-") == "x end"
}

test "so is one that was tied, or has no contenders" {
  tied: Sample = race([
    contender(nothing(), sequence([pause(), emit(:x)])),
    contender(sustain(:z)),
    contender(nothing(), sequence([pause(), pause(), emit(:y)])),
  ])

  expect resume(tied, after(tied, "-"), "- -") == "x y end"
  expect resume(race([]), after(race([]), "-"), "- -") == "- -"
}

fn timers(first: Size, second: Size) -> Sample {
  racing: Sample = race([
    contender(repeat(first, pause()), assign("v", :constant(1))),
    contender(repeat(second, pause()), assign("v", :constant(2))),
  ])

  with_variable("v", :constant(0), sequence([racing, send(:m, :variable("v"))]))
}

test "lower counts can leave a restored race tied at every step, until they're raised again" {
  var stuck = restored(timers(2, 3), after(timers(5, 9), "- - - -"))
  for _ in 0..2 {
    expect play_on(edit stuck, "-") fails Refusal { causes: [:tie_on_variable("v")] }
  }

  expect resume(timers(5, 9), stuck, "- -") == "- m=1 end"
}
