// The ways in which a piece of a program can end an instant.
import ./circuit { Circuit, Wire, off }

// Each wire is on if the piece ends that way. Exactly one goes on if the piece runs, and none does
// if it doesn't. There's an exit for each enclosing trap, nearest first, and any that are off may
// be left out at the end.
pub data Ends { finished: Wire = off, paused: Wire = off, exits: List<Wire> = [] }

pub fn Ends.of_exit(traps_passed: Size, go: Wire) -> Ends {
  var exits = List.filled(traps_passed, off)
  exits.push(go)
  Ends { exits }
}

// Returns the ends of a trap whose body has these ends.
pub fn Ends.caught(take self, edit circuit: Circuit) -> Ends {
  var ends = take self
  if ends.exits.is_empty() { return ends }
  ends.finished = circuit.either(ends.finished, ends.exits.remove(0))
  ends
}

// Adds the ends of another path, which can't end in the same instant as this one does.
pub fn Ends.include(edit self, other: Ends, edit circuit: Circuit) {
  @finished = circuit.either(@finished, other.finished)
  @paused = circuit.either(@paused, other.paused)
  @exits.grow_to(max(@exits.size, other.exits.size), off)
  for at, exit in other.exits { @exits[at] = circuit.either(@exits[at], exit) }
}

// Removes the finished wire and returns it, for a caller that has something to run afterward.
pub fn Ends.take_finished(edit self) -> Wire { replace(edit @finished, off) }

// Returns the ends of two branches that run side by side. They end once both have, in whichever of
// their ways is stronger: a pause beats finishing, an exit beats a pause, and an outer exit beats
// an inner one.
pub fn Ends.alongside(self, other: Ends, edit circuit: Circuit) -> Ends {
  var weaker = Weaker {}
  var ends = Ends {
    finished: weaker.join(@finished, other.finished, edit circuit),
    paused: weaker.join(@paused, other.paused, edit circuit),
  }

  for at in 0..max(@exits.size, other.exits.size) {
    ends.exits.push(weaker.join(@exit(at), other.exit(at), edit circuit))
  }

  ends
}

fn Ends.exit(self, at: Size) -> Wire { @exits.get(at) else off }

// Whether each of two branches ends in one of the ways that have been joined so far.
type Weaker { left: Wire = off, right: Wire = off }

// Takes each branch's wire for the next stronger way to end, and returns the pair's.
fn Weaker.join(edit self, left: Wire, right: Wire, edit circuit: Circuit) -> Wire {
  right_decides = circuit.both(right, @left)
  @left = circuit.either(@left, left)
  @right = circuit.either(@right, right)
  circuit.either(circuit.both(left, @right), right_decides)
}
