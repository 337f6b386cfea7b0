// What a snapshot holds, and what it leaves out.
import bytes
import json
import lockstep {
  Machine, abort, assign, contender, emit, halt, parallel, pause, race, repeat, send, sequence,
  suspend, wait_for, when, with_signals, with_variable,
}
import ./generator { Generator }
import ./helpers { Sample, Saved, after, attempt, play_on, start }

test "any machine's snapshot can be written as JSON or bytes, and read back" (seed: u32) {
  var generator = Generator.new(seed)
  var machine = start(generator.program())
  for _ in 0..6 {
    saved = Saved { snapshot: machine.snapshot() }
    expect json.decode<Saved>(json.encode(saved)) == saved
    expect bytes.try_decode<Saved>(bytes.encode(saved)) == saved
    _ = attempt(edit machine, generator.inputs())
  }
}

test "nothing is left of a variable whose scope has ended" {
  body: Sample = sequence([when(:present(:a), assign("v", :constant(5))), pause()])
  program: Sample = sequence([with_variable("v", :constant(9), body), halt()])
  expect after(program, "a").snapshot() != after(program, "-").snapshot()
  expect after(program, "a -").snapshot() == after(program, "- -").snapshot()
  expect after(program, "a -").snapshot() == after(program, "- ".repeat(1002)).snapshot()
}

test "nothing is left of a body that was aborted" {
  passes: Sample = repeat(5, parallel([send(:s, :previous_value(:i)), pause()]))
  program: Sample = abort(:present(:a), with_signals([:valued(:s, 0)], passes), handler: halt())
  expect after(program, "i=3 - - a,i=1 -").snapshot() == after(program, "- a,i=1 -").snapshot()
}

test "nothing is left of a body that lost a race" {
  passes: Sample = repeat(5, parallel([send(:s, :previous_value(:i)), pause()]))
  program: Sample = race([
    contender(with_signals([:valued(:s, 0)], passes)),
    contender(wait_for(:present(:a)), halt()),
  ])

  expect after(program, "i=3 - - a,i=1").snapshot() == after(program, "- a,i=1").snapshot()
}

test "nothing is left of a program that has finished" {
  program: Sample = sequence([when(:present(:a), pause()), send(:m, :value(:i))])
  expect after(program, "a i=4").snapshot() == after(program, "b").snapshot()
  expect after(program, "b").snapshot().point == :finished
  expect start(program).snapshot().point == :unstarted
}

// Saves outlive versions of this package, so neither the fingerprint nor the ids may change.
const old_save = `
  {"snapshot": {
    "fingerprint": "a789889e5846f0656b3d6af00cca9126b7e4c83643e573e534569020310560dd",
    "interface": ["i", "x"],
    "point": {"running": {
      "pauses": [3, 9],
      "repeats": [{"id": 5, "passes_started": 2}],
      "signals": [
        {"id": 0, "signal": {"valued": ["i", 7]}, "was_present": true},
        {"id": 1, "signal": {"flag": "x"}, "was_present": false},
        {"id": 2, "signal": {"flag": "y"}, "was_present": true}
      ],
      "variables": [{"id": 0, "value": 9}]
    }}
  }}
  `

test "a snapshot has just the live data, frozen or not, in a form that stays the same" {
  passes: Sample = repeat(5, sequence([emit(:y), pause()]))
  scope: Sample = with_variable("v", :constant(9), with_signals([:flag(:y)], passes))
  program: Sample = parallel([emit(:x), suspend(:present(:i), scope), halt()])
  var machine = Machine.new(program, [:valued(:i, 0)], [:flag(:x)])
  _ = play_on(edit machine, "- - i=7")
  expect json.equals(json.encode(Saved { snapshot: machine.snapshot() }), old_save)
}
