#!/bin/sh
# Uses the package from another project. The compiler allows an importer less than it allows the
# tests in this one, such as printing a type by its parts.
set -eu

. test/new_project.sh

# Runs the program on standard input, and compares what it prints with the argument.
prints() {
  cat > src/main.stet
  expect_output "$1" stet run src/main.stet
}

# Writes out one of README.md's examples.
example() {
  awk -v wanted="$1" '/^```/ { inside = /stet/ && ++count == wanted; next } inside' \
    "$package/README.md"
}

example 1 | prints '[]
[]
[flag(dispense)]'

example 2 | prints '[flag(score)]
[flag(too_late)]'

example 3 | prints '[valued(damage, 11), flag(flee)]'

example 4 | prints '[valued(shot, 20)]
[flag(reload)]'

# Every kind of piece can be printed, compared and saved, and failures can be printed.
prints 'compute("add", [constant("a \"b\""), value(x), previous_value(x), variable("v")])
all_of([present(x), absent(x), any_of([was_present(x), negated(decide("odd", [value(x)]))])])
Abort { trigger: present(x), body: pause, handler: emit(x), from: this_instant, strength: weak }
Contender { body: pause, follow_up: emit(x) }
parallel([pause, emit(x), send(x, value(x)), sequence([])])
when(present(x), pause, emit(x))
forever(pause, "main")
repeat(3, pause)
abort(Abort { trigger: present(x), body: pause, handler: emit(x), from: this_instant, strength: weak })
suspend(present(x), pause)
trap("t", exit("t"))
with_signals([flag(x), valued(y, "")], pause)
with_variable("v", value(x), assign("v", value(y)))
race([Contender { body: pause, follow_up: emit(x) }])
valued(y, "a")
true
true
x is used where it isn'\''t declared
y isn'\''t an input' <<'END'
import bytes { Bytes }
import json { Json }
import local/lockstep { Abort, Condition, Contender, Expression, Machine, Program, Signal }

type Name = x | y
type Sample = Program<Name, Text, Text>
data Saved is Json, Bytes { programs: List<Sample> }

fn main() {
  expression: Expression<Name, Text, Text> =
    :compute("add", [:constant("a \"b\""), :value(:x), :previous_value(:x), :variable("v")])

  condition: Condition<Name, Text, Text> = :all_of([
    :present(:x),
    :absent(:x),
    :any_of([:was_present(:x), :negated(:decide("odd", [:value(:x)]))]),
  ])

  abort = Abort<Name, Text, Text> {
    trigger: :present(:x),
    body: :pause,
    handler: :emit(:x),
    from: :this_instant,
    strength: :weak,
  }

  contender = Contender<Name, Text, Text> { body: :pause, follow_up: :emit(:x) }
  programs: List<Sample> = [
    :parallel([:pause, :emit(:x), :send(:x, :value(:x)), :sequence([])]),
    :when(:present(:x), :pause, :emit(:x)),
    :forever(:pause, "main"),
    :repeat(3, :pause),
    :abort(abort),
    :suspend(:present(:x), :pause),
    :trap("t", :exit("t")),
    :with_signals([:flag(:x), :valued(:y, "")], :pause),
    :with_variable("v", :value(:x), :assign("v", :value(:y))),
    :race([contender]),
  ]

  Console.print("{expression.text()}\n{condition.text()}\n{abort.text()}\n{contender.text()}")
  for program in programs { Console.print(program.text()) }
  Console.print(Signal<Name, Text>.valued(:y, "a").text())

  saved = Saved { programs }
  var encoded = List<u8>()
  bytes.encode_deep_to(saved, edit encoded)
  Console.print("{bytes.try_decode<Saved>(encoded) == saved}")
  Console.print("{json.decode<Saved>(json.encode_deep(saved)) == saved}")

  _ = Machine.new(programs[0], [], []) catch mistake { Console.print("{mistake}") }
  var machine = Machine.new(programs[2], [], [])
  _ = machine.step([:flag(:y)]) catch refusal { Console.print("{refusal}") }
}
END
