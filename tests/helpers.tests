// The signals and the pieces that the tests share, and a short way to write a run.
import bytes { Bytes }
import json { Json }
import lockstep {
  Cause, Expression, Machine, Program, Rules, Signal, Snapshot, assign, forever, pause, sequence,
}

// Only a scope can declare s. The last three are for generated programs to report what they see.
pub type Name = a | b | c | i | x | y | z | m | n | single | s | saw_x | missed_x | read_m
pub type Action = add | divide | above(Int) | crash
pub type Sample = Program<Name, Int, Action>

pub const inputs: List<Signal<Name, Int>> = [:flag(:a), :flag(:b), :flag(:c), :valued(:i, 0)]

pub const outputs: List<Signal<Name, Int>> = [
  :flag(:x),
  :flag(:y),
  :flag(:z),
  :valued(:m, 0),
  :valued(:n, 7),
  :valued(:single, 0),
  :flag(:saw_x),
  :flag(:missed_x),
  :valued(:read_m, 0),
]

pub fn rules() -> Rules<Name, Int, Action> { Rules { compute, decide, fits, merge } }

fn compute(action: Action, arguments: [Int]) -> Int? {
  match action {
    :add => arguments.sum()
    :divide => if arguments is [a, b] { a.checked_div(b) } else { none }
    :above(_) => none
    :crash => panic("this action should never have been called")
  }
}

fn decide(action: Action, arguments: [Int]) -> Bool? {
  if action is :above(limit) and arguments is [value] { value > limit } else { none }
}

fn fits(_name: Name, value: Int) -> Bool { 0 <= value < 100 }

fn merge(name: Name, a: Int, b: Int) -> Int? {
  match name {
    :single => none
    :read_m => if a == b { a } else { none }
    else => a + b
  }
}

pub fn each_instant(body: Sample) -> Sample { forever(sequence([body, pause()])) }

// Adds to the variable "count".
pub fn increase(amount: Expression<Name, Int, Action> = :constant(1)) -> Sample {
  assign("count", :compute(:add, [:variable("count"), amount]))
}

// A name or an action that prints like any other, so that only `==` tells two apart.
pub data Motor { number: Int }

pub Motor is Shown {
  fn text(self) -> Text { "a motor" }
}

pub fn start(program: Sample) -> Machine<Name, Int, Action> {
  Machine.new(program, inputs, outputs)
}

// Runs an instant for each word of a script, and returns a word for each instant's outputs. A word
// is its signals with commas between them, as in a,i=3, or - if there are none. A final "end" means
// that the program has finished.
pub fn play(program: Sample, script: Str) -> Text {
  var machine = start(program)
  play_on(edit machine, script)
}

// Returns a machine that has been through a script.
pub fn after(program: Sample, script: Str) -> Machine<Name, Int, Action> {
  var machine = start(program)
  _ = play_on(edit machine, script)
  machine
}

pub fn play_on(edit machine: Machine<Name, Int, Action>, script: Str) -> Text {
  var words = List<Text>()
  for word in script.words() {
    emitted =
      machine.step(if word == "-" { [] } else { word.split(',').map(parse_signal) }, rules())
    words.push(if emitted.is_empty() { "-" } else { emitted.map(format_signal).join(",") })
  }

  if machine.is_finished() { words.push("end") }
  words.join(" ")
}

fn parse_signal(text: Str) -> Signal<Name, Int> {
  (word, digits) = text.cut('=')
  name = Name.from_name(word) else panic("a script names known signals")
  value = digits else return :flag(name)
  :valued(name, value.to_int() else panic("a script's values are numbers"))
}

fn format_signal(signal: Signal<Name, Int>) -> Text {
  match signal {
    :flag(name) => "{name}"
    :valued(name, value) => "{name}={value}"
  }
}

pub type Outcome = emitted(List<Signal<Name, Int>>) | refused(List<Cause<Name, Action>>)

pub fn attempt(
  edit machine: Machine<Name, Int, Action>,
  supplied: [Signal<Name, Int>],
  step_rules: Rules<Name, Int, Action> = rules(),
) -> Outcome {
  :emitted(machine.step(supplied, step_rules) catch refusal { return :refused(refusal.causes) })
}

pub data Saved is Json, Bytes { snapshot: Snapshot<Name, Int> }

// Returns a machine's snapshot, once it has been written and read back.
pub fn through_json(machine: Machine<Name, Int, Action>) -> Snapshot<Name, Int> {
  json.decode<Saved>(json.encode(Saved { snapshot: machine.snapshot() })).snapshot
}

// Returns a new machine for a program, at the point that another has reached.
pub fn restored(program: Sample, saved: Machine<Name, Int, Action>) -> Machine<Name, Int, Action> {
  var machine = start(program)
  machine.restore(through_json(saved), rules())
  machine
}

// Plays a script on such a machine.
pub fn resume(program: Sample, saved: Machine<Name, Int, Action>, script: Str) -> Text {
  var machine = restored(program, saved)
  play_on(edit machine, script)
}
