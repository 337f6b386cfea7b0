fn Circuit.settle(edit self) { expect @next_question() is none }

test "one input can decide a gate while the other is still unknown" {
  var circuit = Circuit.new()
  known = circuit.loose()
  unknown = circuit.loose()
  conjoined = circuit.both(known, unknown)
  disjoined = circuit.either(known, unknown)
  is_high = each(true, false)
  circuit.connect(known, if is_high { on } else { off })
  circuit.settle()
  expect circuit.level(conjoined) == if is_high { :unknown } else { :low }
  expect circuit.level(disjoined) == if is_high { :high } else { :unknown }
}

test "a wire is decided whichever way it goes, but not before" {
  var circuit = Circuit.new()
  wire = circuit.loose()
  is_decided = circuit.decided(wire)
  inverse = circuit.opposite(wire)
  circuit.settle()
  expect circuit.level(is_decided) == :unknown

  circuit.connect(wire, each(on, off))
  circuit.settle()
  expect circuit.is_on(is_decided) and circuit.is_on(inverse) == circuit.is_off(wire)
}

test "a question is asked once, and only if its trigger goes on" {
  var circuit = Circuit.new()
  trigger = circuit.loose()
  asked = circuit.question(trigger)
  skipped = circuit.question(circuit.opposite(trigger))
  outcome = circuit.either(asked, skipped)
  circuit.settle()

  circuit.connect(trigger, on)
  expect circuit.next_question() == asked
  circuit.settle()
  expect circuit.is_off(skipped) and circuit.level(outcome) == :unknown

  is_yes = each(true, false)
  circuit.answer(asked, is_yes)
  circuit.settle()
  expect circuit.level(outcome) == if is_yes { :high } else { :low }
}

test "a cycle that could only be settled by a guess is a deadlock" {
  var circuit = Circuit.new()
  wire = circuit.loose()
  inverse = circuit.opposite(wire)
  tautology = circuit.either(wire, inverse)
  circuit.connect(wire, tautology)

  // This second cycle is stuck too, but the first is to blame.
  later = circuit.loose()
  circuit.connect(later, circuit.both(later, wire))
  circuit.settle()
  expect circuit.deadlocked() == Set.of([wire, inverse, tautology])
}

test "a cycle settles if something outside it decides one of its gates" {
  var circuit = Circuit.new()
  wire = circuit.loose()
  outside = circuit.loose()
  circuit.connect(wire, circuit.both(circuit.opposite(wire), outside))
  circuit.settle()
  expect circuit.deadlocked().is_empty()

  circuit.connect(outside, off)
  circuit.settle()
  expect circuit.is_off(wire) and circuit.deadlocked().is_empty()
}
