// The combinators that are made of other pieces, each written in a different way from the
// package's. The model runs these, so that it doesn't share a mistake in the package's definitions.
import lockstep { Abort, Condition, From }
import ./helpers { Action, Name, Sample }

type Trigger = Condition<Name, Int, Action>

const nothing: Sample = :sequence([])

pub fn halt() -> Sample { :forever(:pause, "") }

pub fn sustain(name: Name) -> Sample { :forever(:parallel([:pause, :emit(name)]), "") }

pub fn wait_for(trigger: Trigger, from: From) -> Sample {
  poll: Sample = :trap("seen", :forever(:when(trigger, :exit("seen"), :pause), ""))
  if from == :this_instant { poll } else { :sequence([:pause, poll]) }
}

pub fn suspend(condition: Trigger, body: Sample, from: From) -> Sample {
  delay: Sample = if from == :this_instant { :when(condition, :pause, nothing) } else { nothing }
  :suspend(condition, :sequence([delay, body]))
}

// Either the trigger aborts the body, or the body finishes and the trigger is then waited for.
pub fn restart_on(trigger: Trigger, body: Sample) -> Sample {
  attempt: Sample =
    :abort(Abort { trigger, body, handler: :exit("again"), from: :next_instant, strength: :strong })

  :forever(:trap("again", :sequence([attempt, wait_for(trigger, :next_instant)])), "")
}

pub fn whenever(trigger: Trigger, body: Sample, from: From) -> Sample {
  :sequence([wait_for(trigger, from), restart_on(trigger, body)])
}
