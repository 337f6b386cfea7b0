// A microwave oven's controller, in which each instant is one second.
import lockstep {
  Condition, Machine, Program, Rules, Signal, abort, assign, emit, exit, forever, parallel, pause,
  repeat, send, sequence, suspend, trap, wait_for, when, with_signals, with_variable,
}

type Name = start | cancel | door_open | heat | lamp | beep | display | cooking
type Value = seconds(Int) | message(Text)
type Action = minus_one | is_zero
type Oven = Program<Name, Value, Action>

fn controller() -> Oven {
  cycle: Oven = forever(sequence([
    wait_for(:present(:start)),
    abort(:present(:cancel), sequence([cook(), announce()]), handler: show("canceled")),
  ]))

  // The lamp's branch comes first, and still sees `cooking` in the instant when it's emitted.
  needs_light: Condition<Name, Value, Action> = :any_of([:present(:door_open), :present(:cooking)])
  lamp: Oven = forever(sequence([when(needs_light, emit(:lamp)), pause()]))
  with_signals([:flag(:cooking)], parallel([lamp, cycle]))
}

// Heats for the time that came with `start`. Opening the door stops the heat and the clock alike.
fn cook() -> Oven {
  countdown: Oven = forever(sequence([
    when(:decide(:is_zero, [:variable("left")]), exit("done")),
    emit(:heat),
    emit(:cooking),
    send(:display, :variable("left")),
    assign("left", :compute(:minus_one, [:variable("left")])),
    pause(),
  ]))

  timed: Oven = suspend(:present(:door_open), trap("done", countdown), from: :this_instant)
  with_variable("left", :value(:start), timed)
}

// Beeps three times, unless the door is opened first.
fn announce() -> Oven {
  beeps: Oven = repeat(3, sequence([emit(:beep), pause()]))
  sequence([show("ready"), abort(:present(:door_open), beeps)])
}

fn show(message: Str) -> Oven { send(:display, :constant(:message(message))) }

fn compute(action: Action, arguments: [Value]) -> Value? {
  if action == :minus_one and arguments is [:seconds(left)] { :seconds(left - 1) } else { none }
}

fn decide(action: Action, arguments: [Value]) -> Bool? {
  if action == :is_zero and arguments is [:seconds(left)] { left == 0 } else { none }
}

fn fits(name: Name, value: Value) -> Bool {
  match value {
    :seconds(count) => count >= 0
    :message(_) => name == :display
  }
}

fn new_oven() -> Machine<Name, Value, Action> {
  Machine.new(
    controller(),
    inputs: [:valued(:start, :seconds(0)), :flag(:cancel), :flag(:door_open)],
    outputs: [:flag(:heat), :flag(:lamp), :flag(:beep), :valued(:display, :message(""))],
  )
}

fn oven_rules() -> Rules<Name, Value, Action> { Rules { compute, decide, fits } }

fn describe(signals: [Signal<Name, Value>]) -> Text {
  words = signals.map(signal => match signal {
    :flag(name) => "{name}"
    :valued(name, :seconds(count)) => "{name}={count}s"
    :valued(name, :message(text)) => "{name}={text}"
  })

  if words.is_empty() { "-" } else { words.join(" ") }
}

fn main() {
  script: List<List<Signal<Name, Value>>> = [
    [],
    [:valued(:start, :seconds(3))],
    [],
    [:flag(:door_open)],
    [],
    [],
    [],
    [:flag(:door_open)],
    [:valued(:start, :seconds(60))],
    [:flag(:cancel)],
  ]

  var oven = new_oven()
  for inputs in script {
    outputs = oven.step(inputs, oven_rules())
    Console.print("{describe(inputs).pad_end(10)} -> {describe(outputs)}")
  }
}
