// Counts the passes of repeats that start in an instant, and has the long repeats take turns.
//
// Without turns, a repeat that runs away could use up the limit before another branch had reached
// an endless loop, and the order of the two would decide which was reported. So each repeat is held
// once it has started its allowance of passes. When all that can run has run, the point that the
// step has reached is the same in any order. Those with the least allowance then get twice as much.
import ./circuit { Wire }
import ./code { NodeId }

// A pass that control has reached. It starts when the question is answered.
pub data HeldPass { repeat: NodeId, question: Wire, allowance: Size }

// This covers all of the instant's visits to a repeat. They never run at the same time.
type Tally { started: Size = 0, allowance: Size }

pub type Passes {
  pub readonly limit: Size,
  pub readonly started: Size = 0,
  pub readonly are_too_many: Bool = false,
  first_allowance: Size,
  tallies: Map<NodeId, Tally> = Map(),
  held: Heap<HeldPass> = Heap(),
}
  // No pass starts beyond the limit, and none is refused before it.
  claim @started <= @limit and (not @are_too_many or @started == @limit)

// A held repeat makes the step unfold all the code that might follow it, so ordinary ones should
// fit in their first turn. But however many there are, that turn should leave most of the limit.
//
// An endless loop stops repeats at the end of their turn, so these also set the passes that
// NOTES.md promises in such a step: 1,000 for each repeat, or an equal share of 100,000, and at
// least one.
const divisor_for_one_repeat = 1000
const divisor_for_all_repeats = 10

pub fn Passes.new(limit: Size, repeat_count: Size) -> Passes {
  divisor = max(divisor_for_one_repeat, divisor_for_all_repeats * repeat_count)
  Passes { limit, first_allowance: max(limit / divisor, 1) }
}

// Returns false if the pass has to wait for its turn, or would be one too many.
pub fn Passes.start(edit self, repeat: NodeId) -> Bool {
  claim @started == old @started + if result { 1 } else { 0 }
  claim @are_too_many or not old @are_too_many

  edit tally = @tallies.get_or_insert(repeat, Tally { allowance: @first_allowance })
  if tally.started == tally.allowance { return false }
  if @started == @limit {
    @are_too_many = true
    return false
  }

  tally.started += 1
  @started += 1
  true
}

pub fn Passes.hold(edit self, repeat: NodeId, question: Wire) {
  claim every wire: Wire {
    @is_holding(wire) == ((old self).is_holding(wire) or wire == question)
  }

  @held.push(HeldPass { repeat, question, allowance: @tally(repeat).allowance }, goes_before)
}

pub fn Passes.are_any_held(self) -> Bool { not @held.is_empty() }

// Returns the passes whose turn it is, and raises their repeats' allowances.
pub fn Passes.next_turn(edit self) -> List<HeldPass> {
  // No pass is forgotten.
  claim every wire: Wire {
    if (old self).is_holding(wire) {
      @is_holding(wire) or result.any(pass => pass.question == wire)
    }
  }

  var turn = List<HeldPass>()
  while @held.peek() is some(next) and (turn.is_empty() or not goes_before(turn[0], next)) {
    turn.push(@held.pop(goes_before) else panic("there's a next one"))
  }

  for pass in turn { @tally(pass.repeat).allowance *= 2 }
  turn
}

fn Passes.tally(self, repeat: NodeId) -> edit Tally {
  @tallies.get(repeat) else panic("a repeat is only held after it has tried to start a pass")
}

fn goes_before(a: HeldPass, b: HeldPass) -> Bool { a.allowance < b.allowance }

pub spec fn Passes.is_holding(self, question: Wire) -> Bool {
  any pass in @held.items() { pass.question == question }
}
