import lockstep { Refusal, emit, forever, halt, nothing, pause, repeat, sequence, sustain, when }
import ./helpers { play, start }

test "only a pause takes time, and a finished program emits nothing" {
  expect play(nothing(), "-") == "- end"
  expect play(halt(), "- - -") == "- - -"
  expect play(sequence([emit(:x), emit(:y), pause(), pause(), emit(:z)]), "- - - -")
    == "x,y - z - end"
}

test "outputs come once each, in the order of their declarations" {
  expect play(sequence([emit(:z), emit(:x), emit(:z)]), "-") == "x,z end"
}

test "a choice is made once, and its branch carries on in later instants" {
  expect play(when(:present(:a), sustain(:x), sustain(:y)), "a - a") == "x x x"
  expect play(when(:present(:a), sustain(:x), sustain(:y)), "- a -") == "y y y"
}

test "conditions combine" {
  expect play(
    forever(sequence([
      when(:all_of([:present(:a), :absent(:b)]), emit(:x)),
      when(:any_of([:present(:a), :present(:b)]), emit(:y)),
      when(:negated(:present(:a)), emit(:z)),
      pause(),
    ])),
    "- a b a,b",
  ) == "z x,y y,z y"

  expect play(sequence([when(:all_of([]), emit(:x)), when(:any_of([]), emit(:y))]), "-") == "x end"
}

test "a loop restarts in the instant that its body finishes" {
  expect play(forever(sequence([emit(:x), pause(), pause(), emit(:y)])), "- - - - -")
    == "x - x,y - x,y"
}

test "a loop is only refused in an instant when it would spin, and can then be stepped again" {
  var machine = start(forever(when(:absent(:a), sequence([pause(), emit(:x)])), name: "poll"))
  expect machine.step([]) == []
  expect machine.step([:flag(:a)]) fails Refusal { causes: [:instant_loop("poll")] }
  expect machine.step([]) == [:flag(:x)]
}

test "repeat makes exactly its count of passes, and counts again when it's restarted" {
  expect play(repeat(0, sustain(:x)), "-") == "- end"
  expect play(repeat(3, sequence([emit(:x), pause()])), "- - - -") == "x x x - end"
  expect play(forever(sequence([repeat(2, pause()), emit(:x)])), "- - - - -") == "- - x - x"
  expect play(repeat(1_000_000_000_000, sequence([emit(:x), pause()])), "- -") == "x x"
}

test "the passes of a repeat can share an instant" {
  expect play(repeat(3, when(:absent(:a), pause(), emit(:x))), "- a") == "- x end"
  expect play(repeat(3, when(:absent(:y), pause(), emit(:x))), "- - - -") == "- - - - end"
}

test "a signal whose presence depends on itself is a paradox, even if one guess would work" {
  expect play(when(:absent(:x), emit(:x)), "-") fails Refusal { causes: [:presence_paradox(:x)] }
  expect play(when(:present(:x), emit(:x)), "-") fails Refusal { causes: [:presence_paradox(:x)] }
  expect play(when(:present(:x), emit(:x), emit(:x)), "-") fails Refusal {
    causes: [:presence_paradox(:x)],
  }
}

test "an emission in a later instant doesn't hold up a test" {
  expect play(when(:absent(:x), sequence([pause(), emit(:x)])), "- -") == "- x end"
}

test "only inputs can be supplied, and supplying a flag twice is harmless" {
  expect play(halt(), "y,a,x") fails Refusal { causes: [:not_an_input(:x), :not_an_input(:y)] }
  expect play(when(:present(:a), emit(:x)), "a,a") == "x end"
}
