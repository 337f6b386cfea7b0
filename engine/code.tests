import ../lockstep { emit, nothing, pause, sequence, when }

type Name = button | lamp | stray
type Sample = Program<Name, Int, Text>

fn compile(program: Sample) -> Code<Name, Int, Text> {
  Code.new(program, [:flag(:button)], [:flag(:lamp)])
}

test "names are resolved, and children come before their parents" {
  code = compile(sequence([pause(), when(:absent(:button), emit(:lamp))]))
  expect code.root() == NodeId(4)
  expect code.nodes == [
    :pause,
    :emit(SignalId(1)),
    :sequence([]),
    :when(:negated(:present(SignalId(0))), NodeId(1), NodeId(2)),
    :sequence([NodeId(0), NodeId(3)]),
  ]
}

test "a signal has to be declared, even in code that never runs" {
  expect compile(when(:any_of([]), emit(:stray))) fails :undeclared_signal(:stray)
  expect compile(when(:all_of([:present(:stray)]), pause())) fails :undeclared_signal(:stray)
}

test "a program can't emit an input" { expect compile(emit(:button)) fails :emits_input(:button) }

test "a signal can't be both an input and an output" {
  program: Sample = nothing()
  expect Code.new(program, [:flag(:lamp)], [:flag(:lamp)]) fails :declared_twice(:lamp)
}
