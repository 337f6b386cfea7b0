// The ways in which a piece of a program can end an instant.
import ./circuit { Circuit, Wire, off }

// Each wire is on if the piece ends that way. Exactly one goes on if the piece runs, and none does
// if it doesn't.
pub data Ends { finished: Wire = off, paused: Wire = off }

// Adds the ends of another path, which can't end in the same instant as this one does.
pub fn Ends.include(edit self, other: Ends, edit circuit: Circuit) {
  @finished = circuit.either(@finished, other.finished)
  @paused = circuit.either(@paused, other.paused)
}

// Removes the finished wire and returns it, for a caller that has something to run afterward.
pub fn Ends.take_finished(edit self) -> Wire { replace(edit @finished, off) }

// Returns the ends of two branches that run side by side, which finish only if both of them do.
pub fn Ends.alongside(self, other: Ends, edit circuit: Circuit) -> Ends {
  other_ended = circuit.either(other.finished, other.paused)
  this_pauses = circuit.both(@paused, other_ended)
  only_other_pauses = circuit.both(@finished, other.paused)
  Ends {
    finished: circuit.both(@finished, other.finished),
    paused: circuit.either(this_pauses, only_other_pauses),
  }
}
