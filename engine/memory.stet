// What a machine remembers from one instant to the next.
import ./code { Code, NodeId, SignalId, VariableId }

pub type Phase = unstarted | paused | finished

// How a signal stood at the end of an instant. The value is none for a flag, and before the first
// instant.
pub data Past<V: Owned> { was_present: Bool = false, value: Frozen<V>? = none }

// An instant only looks at the entries for the nodes that it reaches from the root through
// `paused_children`. So when a node ends or is aborted, nothing inside it has to be cleared.
pub type Memory<V: Copy + Owned> {
  pub readonly phase: Phase = :unstarted,
  pub readonly paused_children: SideTable<NodeId, List<NodeId>>,
  // For a `repeat`, this includes the pass that's under way.
  pub readonly passes_started: SideTable<NodeId, Size>,
  pub readonly signals: SideTable<SignalId, Past<V>>,
  pub readonly variables: SideTable<VariableId, Frozen<V>?>,
}

// An instant lists its changes, and they're only made once it's known to have succeeded.
pub type Change<V: Owned> =
  | phase(Phase)
  // A parent's change comes before its children's, which are in the program's order.
  | paused(NodeId, parent: NodeId?)
  | passes_started(NodeId, Size)
  | signal(SignalId, Past<V>)
  | variable(VariableId, Frozen<V>)

pub fn Memory.new<V: Copy + Owned, S: Key + Copy + Owned, A: Copy + Owned>(
  code: Code<S, V, A>,
) -> Memory<V> {
  Memory {
    paused_children: SideTable.filled(code.nodes, []),
    passes_started: SideTable.filled(code.nodes, 0),
    signals: SideTable.filled(code.signals, Past<V> {}),
    variables: SideTable.filled(code.variables, none),
  }
}

pub fn Memory.apply(edit self, take change: Change<V>) {
  match take change {
    :phase(phase) => @phase = phase
    :paused(node, parent) => {
      @paused_children[node].clear()
      if parent is some(id) { @paused_children[id].push(node) }
    }
    :passes_started(node, count) => @passes_started[node] = count
    :signal(signal, past) => @signals[signal] = past
    :variable(variable, value) => @variables[variable] = value
  }
}
