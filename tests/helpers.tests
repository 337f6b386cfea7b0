// The signals that the examples share, and a short way to write a run.
import lockstep { Machine, Program, Signal }

// a, b and c are input flags, and x, y and z are output flags. Only a scope can declare s.
pub type Name = a | b | c | x | y | z | s
pub type Sample = Program<Name, Int, Text>

const inputs: List<Signal<Name, Int>> = [:flag(:a), :flag(:b), :flag(:c)]
const outputs: List<Signal<Name, Int>> = [:flag(:x), :flag(:y), :flag(:z)]

pub fn start(program: Sample) -> Machine<Name, Int, Text> { Machine.new(program, inputs, outputs) }

// Runs an instant for each word of a script, and returns a word for each instant's outputs. A word
// is its signals with commas between them, or - if there are none. A final "end" means that the
// program has finished.
pub fn play(program: Sample, script: Str) -> Text {
  var machine = start(program), words = List<Text>()
  for word in script.words() {
    emitted = machine.step(if word == "-" { [] } else { word.split(',').map(parse_signal) })
    words.push(if emitted.is_empty() { "-" } else { emitted.map(format_signal).join(",") })
  }

  if machine.is_finished() { words.push("end") }
  words.join(" ")
}

fn parse_signal(text: Str) -> Signal<Name, Int> {
  :flag(Name.from_name(text) else panic("a script names known signals"))
}

fn format_signal(signal: Signal<Name, Int>) -> Text {
  match signal {
    :flag(name) => "{name}"
  }
}
