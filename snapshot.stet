// The point that a machine has reached, as data that can be saved.
part of lockstep

// This is plain data, which can be compared, or kept in a JSON or binary record if S and V can. It
// doesn't nest, however deeply the program does. Only `Machine.restore` needs to look inside it.
pub data Snapshot<S, V> {
  // A hash of all of the program that can't be retuned.
  fingerprint: Text,
  // The names of the inputs and then the outputs. The fingerprint only has how they print.
  interface: List<S>,
  point: Point<S, V>,
}

pub type Point<S, V> = unstarted | running(LiveData<S, V>) | finished

// An id is the position of a piece or a declaration in the program, and each list is in that order.
pub data LiveData<S, V> {
  // The id of the `pause` that each running branch is at, whether or not it's frozen.
  pauses: List<Size>,
  // These have the repeats and the scopes that are around those pauses.
  repeats: List<SavedRepeat>,
  signals: List<SavedSignal<S, V>>,
  variables: List<SavedVariable<V>>,
}

pub data SavedRepeat { id: Size, passes_started: Size }
pub data SavedSignal<S, V> { id: Size, signal: Signal<S, V>, was_present: Bool }
pub data SavedVariable<V> { id: Size, value: V }
