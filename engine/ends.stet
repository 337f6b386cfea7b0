// The ways in which a piece of a program can end an instant.
import ./circuit { Circuit, Level, Wire, is_at, off }

// Each wire is on if the piece ends that way. Exactly one goes on if the piece runs, and none does
// if it doesn't. There's an exit for each enclosing trap, nearest first, and any that are off may
// be left out at the end.
pub data Ends { finished: Wire = off, paused: Wire = off, exits: List<Wire> = [] }

pub fn Ends.of_exit(traps_passed: Size, go: Wire) -> Ends {
  var exits = List.filled(traps_passed, off)
  exits.push(go)
  Ends { exits }
}

// Returns the ends of a trap whose body has these ends.
pub fn Ends.caught(take self, edit circuit: Circuit) -> Ends {
  var ends = take self
  if ends.exits.is_empty() { return ends }
  ends.finished = circuit.either(ends.finished, ends.exits.remove(0))
  ends
}

// Adds the ends of another path, which can't end in the same instant as this one does.
pub fn Ends.include(edit self, other: Ends, edit circuit: Circuit) {
  @finished = circuit.either(@finished, other.finished)
  @paused = circuit.either(@paused, other.paused)
  @exits.grow_to(max(@exits.size, other.exits.size), off)
  for at, exit in other.exits { @exits[at] = circuit.either(@exits[at], exit) }
}

// Removes the finished wire and returns it, for a caller that has something to run afterward.
pub fn Ends.take_finished(edit self) -> Wire { replace(edit @finished, off) }

// Returns ends that finish when these do, and have a loose wire for each of their other ways.
pub fn Ends.promise(self, edit circuit: Circuit) -> Ends {
  paused = if circuit.is_off(@paused) { off } else { circuit.loose() }
  exits = @exits.map(exit => if circuit.is_off(exit) { off } else { circuit.loose() })
  Ends { finished: @finished, paused, exits }
}

// Returns each loose wire of a promise, with the other's wire for the same way to end.
pub fn Ends.paired_with(self, other: Ends) -> List<(Wire, Wire)> {
  var pairs: List<(Wire, Wire)> = [(@paused, other.paused)]
  for at, exit in @exits { pairs.push((exit, other.exit(at))) }
  pairs.retain(pair => pair.0 != off)
  pairs
}

// Returns the ends of two branches that run side by side. They end once both have, in whichever of
// their ways is stronger: a pause beats finishing, an exit beats a pause, and an outer exit beats
// an inner one.
pub fn Ends.alongside(self, other: Ends, edit circuit: Circuit) -> Ends {
  claim circuit.narrows(old circuit) and circuit.asked == old circuit.asked
  claim result.exits.size == max(@exits.size, other.exits.size)
  claim every later: List<Level> {
    if circuit.allows(later) and circuit.rests_at(later) {
      every way in 0..2 + result.exits.size { is_joined(result.way(way), self, other, way, later) }
    }
  }

  var weaker = Weaker {}
  finished = weaker.join(@finished, other.finished, edit circuit)
  prove every later: List<Level> {
    if circuit.allows(later) and circuit.rests_at(later) {
      is_joined(finished, self, other, 0, later)
        and is_any_of(weaker.left, self, 1, later)
        and is_any_of(weaker.right, other, 1, later)
    }
  }

  paused = weaker.join(@paused, other.paused, edit circuit)

  var exits = List<Wire>()
  for at in 0..max(@exits.size, other.exits.size) {
    invariant circuit.narrows(old circuit) and exits.size == at
    invariant every later: List<Level> {
      if circuit.allows(later) and circuit.rests_at(later) {
        is_any_of(weaker.left, self, 2 + at, later)
          and is_any_of(weaker.right, other, 2 + at, later)
          and is_joined(paused, self, other, 1, later)
          and is_joined(finished, self, other, 0, later)
      }
    }

    invariant every later: List<Level> {
      if circuit.allows(later) and circuit.rests_at(later) {
        every trap, exit in exits { is_joined(exit, self, other, 2 + trap, later) }
      }
    }

    exits.push(weaker.join(@exit(at), other.exit(at), edit circuit))
  }

  Ends { finished, paused, exits }
}

// Returns the ends of two bodies in a race. It's as if they were side by side, except that
// finishing beats a pause.
pub fn Ends.against(take self, take other: Ends, edit circuit: Circuit) -> Ends {
  // The race is won just when one body finishes and neither exits, and goes on just when both
  // pause.
  claim every later: List<Level> {
    if circuit.allows(later) and circuit.rests_at(later) {
      is_at(later, result.finished, :high)
          == (wins(old self, old other, later) or wins(old other, old self, later))
        and is_at(later, result.paused, :high)
          == (is_at(later, (old self).paused, :high) and is_at(later, (old other).paused, :high))
    }
  }

  @swapped().alongside(other.swapped(), edit circuit).swapped()
}

fn Ends.swapped(take self) -> Ends { Ends { finished: @paused, paused: @finished, exits: @exits } }

fn Ends.exit(self, at: Size) -> Wire { @exits.get(at) else off }

// Whether each of two branches ends in one of the ways that have been joined so far.
type Weaker { left: Wire = off, right: Wire = off }

// Takes each branch's wire for the next stronger way to end, and returns the pair's.
fn Weaker.join(edit self, left: Wire, right: Wire, edit circuit: Circuit) -> Wire {
  claim circuit.narrows(old circuit) and circuit.asked == old circuit.asked
  claim every later: List<Level> {
    if circuit.allows(later) and circuit.rests_at(later) {
      is_either(@left, old @left, left, later) and is_either(@right, old @right, right, later)
    }
  }

  claim every later: List<Level> {
    if circuit.allows(later) and circuit.rests_at(later) {
      is_at(later, result, :high)
          == ((is_at(later, left, :high) and is_at(later, @right, :high))
            or (is_at(later, right, :high) and is_at(later, @left, :high)))
        and is_at(later, result, :low)
          == ((is_at(later, left, :low) or is_at(later, @right, :low))
            and (is_at(later, right, :low) or is_at(later, @left, :low)))
    }
  }

  right_decides = circuit.both(right, @left)
  @left = circuit.either(@left, left)
  @right = circuit.either(@right, right)
  circuit.either(circuit.both(left, @right), right_decides)
}

// The claims above are written in these terms, which are never compiled.

// The ways to end are numbered from the weakest.
spec fn Ends.way(self, way: Int) -> Wire {
  if way <= 0 { @finished } else if way == 1 { @paused } else { @exits.get(way - 2) else off }
}

// Whether it's sure to end in one of the weakest few ways, or sure not to.
spec fn Ends.is_within(self, count: Int, levels: [Level]) -> Bool {
  count > 0 and (is_at(levels, @way(count - 1), :high) or @is_within(count - 1, levels))
}

spec fn Ends.is_beyond(self, count: Int, levels: [Level]) -> Bool {
  count <= 0 or (is_at(levels, @way(count - 1), :low) and @is_beyond(count - 1, levels))
}

spec fn is_any_of(wire: Wire, ends: Ends, count: Int, levels: [Level]) -> Bool {
  is_at(levels, wire, :high) == ends.is_within(count, levels)
    and is_at(levels, wire, :low) == ends.is_beyond(count, levels)
}

// Whether a wire says that one branch ends in this way, and the other in no stronger one. It treats
// the two alike, so their order doesn't matter, even to how soon the wire is decided.
spec fn is_joined(wire: Wire, a: Ends, b: Ends, way: Int, levels: [Level]) -> Bool {
  is_at(levels, wire, :high) == (prevails(a, b, way, levels) or prevails(b, a, way, levels))
    and is_at(levels, wire, :low)
      == (cannot_prevail(a, b, way, levels) and cannot_prevail(b, a, way, levels))
}

spec fn prevails(ends: Ends, other: Ends, way: Int, levels: [Level]) -> Bool {
  is_at(levels, ends.way(way), :high) and other.is_within(way + 1, levels)
}

spec fn cannot_prevail(ends: Ends, other: Ends, way: Int, levels: [Level]) -> Bool {
  is_at(levels, ends.way(way), :low) or other.is_beyond(way + 1, levels)
}

spec fn wins(body: Ends, other: Ends, levels: [Level]) -> Bool {
  is_at(levels, body.finished, :high)
    and (is_at(levels, other.finished, :high) or is_at(levels, other.paused, :high))
}

spec fn is_either(wire: Wire, a: Wire, b: Wire, levels: [Level]) -> Bool {
  is_at(levels, wire, :high) == (is_at(levels, a, :high) or is_at(levels, b, :high))
    and is_at(levels, wire, :low) == (is_at(levels, a, :low) and is_at(levels, b, :low))
}
