import lockstep {
  Refusal, emit, forever, halt, parallel, pause, send, sequence, when, with_signals,
}
import ./helpers { Sample, each_instant, play, start }

test "a signal has its initial value until it's sent, and then keeps the last one" {
  expect play(each_instant(send(:m, :value(:i))), "- i=3 - i=4") == "m=0 m=3 m=3 m=4"
  expect play(each_instant(send(:m, :previous_value(:i))), "i=3 - i=4 -") == "m=0 m=3 m=3 m=4"
  expect play(send(:m, :value(:n)), "-") == "m=7 end"
}

test "a reader waits for every sender, even one that has yet to be decided" {
  program: Sample = parallel([
    send(:m, :constant(1)),
    send(:n, :value(:m)),
    when(:absent(:x), send(:m, :constant(20))),
    when(:present(:a), emit(:x)),
  ])

  expect play(program, "-") == "m=21,n=21 end"
  expect play(program, "a") == "x,m=1,n=1 end"
}

test "a value can't feed into itself, except from the previous instant" {
  expect play(send(:n, :value(:n)), "-") fails Refusal { causes: [:value_paradox(:n)] }
  expect play(sequence([send(:m, :value(:n)), send(:n, :constant(1))]), "-") fails Refusal {
    causes: [:value_paradox(:n)],
  }

  doubled: Sample = parallel([send(:n, :previous_value(:n)), send(:n, :previous_value(:n))])
  expect play(each_instant(doubled), "- -") == "n=14 n=28"
}

test "a signal is present before its value is known" {
  expect play(parallel([send(:m, :value(:n)), when(:present(:m), send(:n, :constant(2)))]), "-")
    == "m=2,n=2 end"
}

test "a paradox can run through both a value and a presence" {
  program: Sample = parallel([
    sequence([send(:m, :value(:n)), emit(:x)]),
    when(:present(:x), send(:n, :constant(2))),
  ])

  expect play(program, "-") fails Refusal { causes: [:value_paradox(:n), :presence_paradox(:x)] }
}

test "values that can't be merged are refused, and none can without a rule" {
  expect play(
    parallel([send(:single, :constant(1)), send(:single, :constant(1))]),
    "-",
  ) fails Refusal { causes: [:collision(:single)] }

  var machine = start(halt())
  expect machine.step([:valued(:i, 1), :valued(:i, 2)]) fails Refusal { causes: [:collision(:i)] }
  expect play(send(:m, :value(:i)), "i=1,i=2") == "m=3 end"
}

test "an input, a sent value, a merged value and an initial value all have to fit" {
  expect play(halt(), each("i=100", "i", "i=60,i=60")) fails Refusal { causes: [:wrong_type(:i)] }
  expect play(halt(), "a=1") fails Refusal { causes: [:wrong_type(:a)] }
  expect play(send(:m, :constant(-1)), "-") fails Refusal { causes: [:wrong_type(:m)] }
  expect play(parallel([send(:m, :constant(60)), send(:m, :constant(60))]), "-") fails Refusal {
    causes: [:wrong_type(:m)],
  }

  expect play(sequence([pause(), with_signals([:valued(:s, 100)], halt())]), "-") fails Refusal {
    causes: [:wrong_type(:s)],
  }
}

test "bad inputs and initial values are refused together, before the program runs" {
  stuck: Sample = with_signals([:valued(:s, 100)], when(:absent(:x), emit(:x)))
  expect play(stuck, "y") fails Refusal { causes: [:wrong_type(:s), :not_an_input(:y)] }
}

test "a value that would be wrong does no harm if it isn't sent" {
  expect play(when(:present(:x), send(:m, :constant(-1))), "-") == "- end"
}

test "flags and valued signals can't be mixed up" {
  expect start(emit(:m)) fails :needs_value(:m)
  expect start(send(:x, :constant(1))) fails :has_no_value(:x)
  expect start(send(:m, each(:value(:a), :previous_value(:a)))) fails :has_no_value(:a)
  expect start(send(:i, :constant(1))) fails :emits_input(:i)
}

test "a local signal keeps its value until its scope starts again" {
  body: Sample =
    sequence([send(:m, :value(:s)), pause(), send(:s, :constant(5)), pause(), send(:n, :value(:s))])

  expect play(forever(with_signals([:valued(:s, 1)], body)), "- - - -") == "m=1 - m=1,n=5 -"
}
