// The order in which a signal's values are merged. It's the program's own order, so that a sum of
// floats doesn't depend on when a repeat's passes were unfolded.
part of instant

// Where a send or a repeat would have been unfolded, if no pass had been put off.
type Position { within: RepeatId? = none, serial: Size = 0 }

fn Instant.next_position(edit self) -> Position {
  @position.serial += 1
  @position
}

fn comes_before(first: Position, second: Position, repeats: [Repeat]) -> Bool {
  var a = first, b = second
  while a.within != b.within {
    // A repeat has a higher id than any that it's within, so the higher can't hold the other.
    inner = max(a.repeat_index(), b.repeat_index())
    edit moved = if inner == a.repeat_index() { a } else { b }
    moved = repeats[inner].position
  }

  a.serial < b.serial
}

fn Position.repeat_index(self) -> Int {
  if @within is some(id) { Int(id) } else { -1 }
}

// Returns the values that were sent to a net, in the program's order.
fn Instant.arrivals(self, id: NetId) -> List<Sent> {
  claim Int(id) < @nets.size
    and is_permutation(
      result,
      @nets[Int(id)].sent.filter(sent => is_at(@circuit.levels, sent.ready, :high)),
    )

  var arrived = @nets[id].sent.filter(sent => @circuit.is_on(sent.ready))
  arrived.sort_with((a, b) => comes_before(a.position, b.position, @repeats))
  arrived
}
