// Which passes count toward a step's limit, and what a refusal for too many of them hides.
import lockstep {
  Refusal, abort, contender, emit, nothing, parallel, pause, race, repeat, send, sequence,
  weak_abort, when,
}
import ./helpers { Sample, after, play, play_on, restored, resume }

fn empty_repeat(count: Size) -> Sample { repeat(count, nothing()) }

fn pausing_without_a(count: Size) -> Sample {
  sequence([repeat(count, when(:absent(:a), pause())), emit(:x)])
}

test "the passes that started before a save don't count" {
  saved = after(pausing_without_a(5), "- - -")
  expect resume(pausing_without_a(1_000_003), saved, "a") == "x end"

  var machine = restored(pausing_without_a(1_000_004), saved)
  expect play_on(edit machine, "a") fails Refusal { causes: [:too_many_passes] }
  expect play_on(edit machine, "- a") == "- x end"
}

test "the passes of a body that loses a race or is weakly aborted count, unlike a silenced one's" {
  body: Sample = sequence([empty_repeat(1_000_001), pause()])
  expect play(race([contender(body), contender(nothing())]), "-") fails Refusal {
    causes: [:too_many_passes],
  }

  expect play(weak_abort(:present(:a), body, emit(:x), :this_instant), "a") fails Refusal {
    causes: [:too_many_passes],
  }

  expect play(abort(:present(:a), body, emit(:x), :this_instant), "a") == "x end"
}

fn beside_other_causes(count: Size, is_reversed: Bool) -> Sample {
  branches: List<Sample> = [
    empty_repeat(count),
    when(:absent(:x), emit(:x)),
    send(:m, :constant(-1)),
  ]
  parallel(if is_reversed { branches.reversed() } else { branches })
}

test "too many passes hide the program's other causes, and a bad input hides them all" {
  is_reversed = each(false, true)
  beyond = beside_other_causes(1_000_001, is_reversed)
  within = beside_other_causes(1_000_000, is_reversed)
  expect play(beyond, "-") fails Refusal { causes: [:too_many_passes] }
  expect play(within, "-") fails Refusal { causes: [:wrong_type(:m), :presence_paradox(:x)] }
  for program in [beyond, within] {
    expect play(program, "y") fails Refusal { causes: [:not_an_input(:y)] }
  }
}
