// Where a program can be paused. Each node comes after its children, so plain loops go up and down
// the tree, however deep it is.
import ./code { Code, Node, NodeId }
import ./memory { Change }

// Returns the changes that an instant would make if it ended at just these pauses, or none if no
// instant could.
pub fn changes_to_pause_at<S: Key + Copy + Owned, V: Copy + Owned, A: Copy + Owned>(
  code: Code<S, V, A>,
  pauses: [Size],
) -> List<Change<V>>? {
  if pauses.is_empty() { return none }
  var is_running = SideTable<NodeId, Bool>.filled(code.nodes, false)
  for at in pauses {
    if at >= code.nodes.size or code.nodes[NodeId(at)] is not :pause { return none }
    is_running[NodeId(at)] = true
  }

  for id: NodeId, node in code.nodes {
    if children(node).any(child => is_running[child]) { is_running[id] = true }
  }

  var changes: List<Change<V>> = [:phase(:paused), :paused(code.root(), none)]
  for at in reverse 0..code.nodes.size {
    id = NodeId(at)
    if not is_running[id] { continue }
    running = children(code.nodes[id]).filter(child => is_running[child])
    if running.size > 1 and code.nodes[id] is not :parallel(_) { return none }
    for child in running { changes.push(:paused(child, id)) }
  }

  changes
}

fn children<V, A>(node: Node<V, A>) -> List<NodeId> {
  match node {
    :pause | :emit(_) | :send(_, _) | :exit(_) | :assign(_, _) => []
    :sequence(parts) | :parallel(parts) => parts
    :when(_, then, otherwise) => [then, otherwise]
    :abort(abort) => [abort.body, abort.handler]
    :forever(body, _) | :repeat(_, body) | :suspend(_, body) | :trap(body) => [body]
    :with_signals(_, body) => [body]
  }
}
