// Finds the entries of a machine's memory that still matter. The rest were left by code that has
// ended or been aborted.
import ./code { Code, NodeId, SignalId, VariableId }
import ./memory { Memory }

// Each list is in ascending order.
pub data Live {
  pauses: List<NodeId> = [],
  repeats: List<NodeId> = [],
  signals: List<SignalId> = [],
  variables: List<VariableId> = [],
}

// Takes time for what's live, and not for the whole program.
pub fn Live.of<S: Key + Copy + Owned, V: Copy + Owned, A: Copy + Owned>(
  code: Code<S, V, A>,
  memory: Memory<V>,
) -> Live {
  require memory.phase == :paused

  var live = Live { signals: List.filled_by(code.interface_size(), at => SignalId(at)) }
  var pending: List<NodeId> = [code.root()]
  while pending.pop() is some(id) {
    node = code.nodes[id]
    if node is :pause { live.pauses.push(id) }
    if node is :repeat(_, _) { live.repeats.push(id) }
    if node is :with_signals(signals, _) { live.signals.extend(signals) }
    if code.variable_scopes.get(id) is some(variable) { live.variables.push(variable) }

    // A frozen body is live, though it isn't listed as paused.
    if node is :suspend(_, body) {
      pending.push(body)
    } else {
      pending.extend(memory.paused_children[id])
    }
  }

  live.pauses.sort()
  live.repeats.sort()
  live.signals.sort()
  live.variables.sort()
  live
}
