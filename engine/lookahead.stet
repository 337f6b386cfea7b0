// How many passes of each `repeat` an instant unfolds before it knows whether they'll run.
import ./code { NodeId }

pub type Lookahead { usual: Size, raised: Map<NodeId, Size> = Map() }

pub fn Lookahead.new() -> Lookahead { Lookahead { usual: 2 } }

pub fn Lookahead.limit(self, repeat: NodeId) -> Size { max(@usual, @raised.get(repeat) else 0) }

// Doubles the limits of the repeats that needed more passes. The others mostly keep theirs, so that
// they don't pay for one that's busy. But each new one to run short doubles them all, or a long
// chain of repeats would take a new attempt for every link.
pub fn Lookahead.raise(edit self, repeats: Set<NodeId>) {
  has_newcomer = repeats.any(repeat => not @raised.has(repeat))
  for repeat in repeats { @raised[repeat] = 2 * @limit(repeat) }
  if has_newcomer { @usual *= 2 }
}
