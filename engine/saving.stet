// Turns a machine's memory into a snapshot.
import ../lockstep { LiveData, SavedRepeat, SavedSignal, SavedVariable, Signal, Snapshot }
import ./code { Code, SignalId }
import ./live { Live }
import ./memory { Memory }

pub fn save<S: Key + Copy + Owned, V: Copy + Owned, A: Copy + Owned>(
  code: Code<S, V, A>,
  memory: Memory<V>,
) -> Snapshot<S, V> {
  Snapshot {
    fingerprint: code.fingerprint,
    interface: code.interface(),
    point: match memory.phase {
      :unstarted => :unstarted
      :paused => :running(live_data(code, memory))
      :finished => :finished
    },
  }
}

fn live_data<S: Key + Copy + Owned, V: Copy + Owned, A: Copy + Owned>(
  code: Code<S, V, A>,
  memory: Memory<V>,
) -> LiveData<S, V> {
  live = Live.of(code, memory)
  LiveData {
    pauses: live.pauses.map(id => Size(id)),
    repeats: live.repeats.map(id => {
      SavedRepeat { id: Size(id), passes_started: memory.passes_started[id] }
    }),
    signals: live.signals.map(id => saved_signal(id, code.signals[id], memory)),
    variables: live.variables.map(id => {
      value = memory.variables[id] else panic("a variable is set when its scope starts")
      SavedVariable { id: Size(id), value: value.into_owned() }
    }),
  }
}

fn saved_signal<S: Copy + Owned, V: Copy + Owned>(
  id: SignalId,
  declared: Signal<S, V>,
  memory: Memory<V>,
) -> SavedSignal<S, V> {
  past = memory.signals[id]
  signal: Signal<S, V> = match declared {
    :flag(name) => :flag(name)
    :valued(name, _) => {
      value = past.value else panic("an instant leaves it a value")
      :valued(name, value.into_owned())
    }
  }

  SavedSignal { id: Size(id), signal, was_present: past.was_present }
}
