// Which gates are waiting for each wire of a circuit.
import ./circuit { Wire }

// The gates that are waiting for a wire make a linked list, so that a wire needs no allocation.
type LinkId = index of Listeners.links
type Link { gate: Wire, next: LinkId?, input: ProofOnly<Wire> }

pub type Listeners { latest: List<LinkId?>, links: List<Link> = [] }
  // A wire's list starts at its latest link, and goes back through all its earlier ones.
  claim every at, link in @links {
    Int(link.input) < @latest.size and @latest[Int(link.input)] is some(id) and Int(id) >= at
  }
  claim every wire, latest in @latest {
    if latest is some(id) { Int(id) < @links.size and Int(@links[Int(id)].input) == wire }
  }
  claim every at, link in @links {
    if link.next is some(id) { Int(id) < at and @links[Int(id)].input == link.input }
  }
  claim every at, link in @links {
    every earlier in 0..at {
      if @links[earlier].input == link.input { link.next is some(id) and Int(id) >= earlier }
    }
  }
  // A gate never stops listening.
  claim every method {
    every gate: Wire {
      every input: Wire {
        if (old self).has(gate, input) { @has(gate, input) }
      }
    }
  }

pub fn Listeners.new(wire_count: Size) -> Listeners {
  Listeners { latest: List.filled(wire_count, none) }
}

pub fn Listeners.add_wire(edit self) { @latest.push(none) }

pub fn Listeners.add(edit self, gate: Wire, input: Wire) {
  claim @has(gate, input)

  id = LinkId(@links.size)
  @links.push(Link { gate, next: @latest[Int(input)], input: proof_only(input) })
  @latest[Int(input)] = id
}

// Adds the gates that are listening to a wire to the agenda.
pub fn Listeners.wake(self, input: Wire, edit agenda: List<Wire>) {
  claim terminates
  claim every gate: Wire {
    if @has(gate, input) or (old agenda).has(gate) { agenda.has(gate) }
  }

  var next = @latest[Int(input)]
  while next is some(id) {
    decreases if next is some(current) { Int(current) + 1 } else { 0 }
    invariant if next is some(current) {
      Int(current) < @links.size and @links[Int(current)].input == input
    }

    invariant every at, link in @links {
      if link.input == input {
        agenda.has(link.gate) or (next is some(current) and at <= Int(current))
      }
    }

    agenda.push(@links[id].gate)
    next = @links[id].next
  }
}

pub spec fn Listeners.has(self, gate: Wire, input: Wire) -> Bool {
  any link in @links { link.gate == gate and link.input == input }
}
