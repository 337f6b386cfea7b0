// The proof that the order of a circuit's gates makes no difference. None of this is compiled.
part of circuit

// Two circuits that have settled agree on every wire, whichever order their gates were added and
// visited in, and their questions were answered in. `to_b` and `to_a` pair up their wires.
pub proof fn order_is_irrelevant(a: Circuit, b: Circuit, to_b: [Wire], to_a: [Wire]) {
  require a.is_settled(), b.is_settled()
  require a.is_copied_in(b, to_b), b.is_copied_in(a, to_a)
  require every at, twin in to_b { Int(to_a[Int(twin)]) == at }
  claim every at, twin in to_b { b.levels[Int(twin)] == a.levels[at] }

  copy_keeps_decisions(a, b, to_b)
  copy_keeps_decisions(b, a, to_a)
}

proof fn copy_keeps_decisions(a: Circuit, b: Circuit, twins: [Wire]) {
  require b.rests_at(b.levels), a.is_copied_in(b, twins)
  claim every at, twin in twins {
    a.levels[at] == :unknown or b.levels[Int(twin)] == a.levels[at]
  }

  // The copy's levels are one way for `a` to rest, and `a` only decides what's true of them all.
  other = twins.map(twin => b.levels[Int(twin)])
  prove a.rests_at(other)
}

// Whether each gate has a twin in the other circuit, which was given the same answer if this one
// was given any.
spec fn Circuit.is_copied_in(self, other: Circuit, twins: [Wire]) -> Bool {
  twins.size == @gates.size and every at, gate in @gates {
    twin = Int(twins[at])
    twin < other.gates.size
      and is_twin(gate, other.gates[twin], twins)
      and (not is_triggered(gate, @levels)
        or @levels[at] == :unknown
        or other.levels[twin] == @levels[at])
  }
}

// Whether two gates are of the same kind, and read wires that are twins.
spec fn is_twin(gate: Gate, other: Gate, twins: [Wire]) -> Bool {
  match (gate, other) {
    (:constant(a), :constant(b)) => a == b
    (:loose, :loose) => true
    (:opposite(a), :opposite(b)) | (:decided(a), :decided(b)) => twins.get(Int(a)) == b
    (:follows(a), :follows(b)) | (:question(a), :question(b)) => twins.get(Int(a)) == b
    (:both(a, b), :both(c, d)) | (:either(a, b), :either(c, d)) => {
      (twins.get(Int(a)) == c and twins.get(Int(b)) == d)
        or (twins.get(Int(a)) == d and twins.get(Int(b)) == c)
    }
    else => false
  }
}
