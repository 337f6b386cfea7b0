// Where a program can be paused. Each node comes after its children, so plain loops go up and down
// the tree, however deep it is.
import ./code { Code, Node, NodeId }
import ./memory { Change }

// Returns the changes that an instant would make if it ended at just these pauses, or none if no
// instant could.
pub fn changes_to_pause_at<S: Key + Copy + Owned, V: Copy + Owned, A: Copy + Owned>(
  code: Code<S, V, A>,
  pauses: [Size],
) -> List<Change<V>>? {
  if pauses.is_empty() { return none }
  var is_running = SideTable<NodeId, Bool>.filled(code.nodes, false)
  for at in pauses {
    if at >= code.nodes.size or code.nodes[NodeId(at)] is not :pause { return none }
    is_running[NodeId(at)] = true
  }

  for id: NodeId, node in code.nodes {
    if children(node).any(child => is_running[child]) { is_running[id] = true }
  }

  can_finish = finishing(code)
  var changes: List<Change<V>> = [:phase(:paused), :paused(code.root(), none)]
  for at in reverse 0..code.nodes.size {
    id = NodeId(at)
    if not is_running[id] { continue }
    running = children(code.nodes[id]).filter(child => is_running[child])
    if not can_pause_in(code, id, running, can_finish) { return none }
    for child in running { changes.push(:paused(child, id)) }
  }

  changes
}

// Whether a node can end an instant with just these of its children running, which are in order.
fn can_pause_in<S: Key + Copy + Owned, V: Copy + Owned, A: Copy + Owned>(
  code: Code<S, V, A>,
  id: NodeId,
  running: [NodeId],
  can_finish: SideTable<NodeId, Bool>,
) -> Bool {
  match code.nodes[id] {
    :pause => true
    :sequence(steps) =>
      running is [current] and steps.all(step => step >= current or can_finish[step])
    // Every branch that can't finish has to be among them.
    :parallel(branches) => {
      branches.count(branch => not can_finish[branch])
        == running.count(branch => not can_finish[branch])
    }
    :race(race) if race.is_follow_up(running[0]) => {
      winners = running.map(child => race.follow_ups.partition_point(other => other < child))
      winners.all(at => can_finish[race.bodies[at]])
        and code.contested_variables(race, winners).is_empty()
    }
    :race(race) => running == race.bodies
    else => running.size == 1
  }
}

// Whether each node might finish by itself, if its conditions went the right way. A repeat always
// might, since the saved program may have had a count of 0.
fn finishing<S: Key + Copy + Owned, V: Copy + Owned, A: Copy + Owned>(
  code: Code<S, V, A>,
) -> SideTable<NodeId, Bool> {
  var can_finish = SideTable<NodeId, Bool>.new()
  for node in code.nodes {
    can_finish.push(match node {
      :pause | :emit(_) | :send(_, _) | :assign(_, _) | :repeat(_, _) => true
      :forever(_, _) | :exit(_) => false
      :sequence(parts) | :parallel(parts) => parts.all(part => can_finish[part])
      :when(_, then, otherwise) => can_finish[then] or can_finish[otherwise]
      :abort(abort) => can_finish[abort.body] or can_finish[abort.handler]
      :suspend(_, body) | :with_signals(_, body) => can_finish[body]
      :trap(body, has_exit) => has_exit or can_finish[body]
      :race(race) => any at in 0..race.bodies.size {
        can_finish[race.bodies[at]] and can_finish[race.follow_ups[at]]
      }
    })
  }

  can_finish
}

fn children<V: Owned, A>(node: Node<V, A>) -> List<NodeId> {
  match node {
    :pause | :emit(_) | :send(_, _) | :exit(_) | :assign(_, _) => []
    :sequence(parts) | :parallel(parts) => parts
    :when(_, then, otherwise) => [then, otherwise]
    :abort(abort) => [abort.body, abort.handler]
    :forever(body, _) | :repeat(_, body) | :suspend(_, body) | :trap(body, _) => [body]
    :with_signals(_, body) => [body]
    :race(race) => race.bodies + race.follow_ups
  }
}
