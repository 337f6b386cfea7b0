// Sums up all of a program that can't be retuned, so that a snapshot can say which program it's
// from without holding it. Snapshots are kept in files, so a change to what's hashed here would
// have every existing save refused.
import codec
import sha256
import ../lockstep { Condition, Expression, Program, Signal }

// Two programs have the same fingerprint if they differ only in their constants, initial values,
// actions and repeat counts.
pub fn fingerprint_of<S: Key + Copy + Owned + Shown, V, A>(
  program: Program<S, V, A>,
  inputs: [Signal<S, V>],
  outputs: [Signal<S, V>],
) -> Text {
  var shape = Shape<S, V, A> {}
  shape.add_signals(inputs)
  shape.add_signals(outputs)
  shape.add_program(program)
  codec.hex(sha256.sha256(shape.bytes))
}

// Each piece is written as a letter and then its parts. A list or a text starts with its length, so
// different shapes are never written alike.
type Shape<S: Key + Copy + Owned + Shown, V, A> {
  bytes: List<u8> = [],
  numbers: Map<S, Size> = Map(),
}

fn Shape.add_program(edit self, program: Program<S, V, A>) {
  match program {
    :pause => @bytes.push('.')
    :emit(signal) => @add_name('e', signal)
    :send(signal, value) => {
      @add_name('s', signal)
      @add_expression(value)
    }
    :sequence(steps) => {
      @add_number(';', steps.size)
      for step in steps { @add_program(step) }
    }
    :parallel(branches) => {
      @add_number('|', branches.size)
      for branch in branches { @add_program(branch) }
    }
    :when(condition, then, otherwise) => {
      @bytes.push('?')
      @add_condition(condition)
      @add_program(then)
      @add_program(otherwise)
    }
    :forever(body, name) => {
      @add_text('f', name)
      @add_program(body)
    }
    :repeat(_, body) => {
      @bytes.push('r')
      @add_program(body)
    }
    :abort(abort) => {
      @bytes.push(if abort.strength == :strong { 'a' } else { 'w' })
      @bytes.push(if abort.from == :this_instant { '0' } else { '1' })
      @add_condition(abort.trigger)
      @add_program(abort.body)
      @add_program(abort.handler)
    }
    :suspend(condition, body) => {
      @bytes.push('z')
      @add_condition(condition)
      @add_program(body)
    }
    :trap(label, body) => {
      @add_text('t', label)
      @add_program(body)
    }
    :exit(label) => @add_text('x', label)
    :with_signals(signals, body) => {
      @add_signals(signals)
      @add_program(body)
    }
    :with_variable(name, initial, body) => {
      @add_text('v', name)
      @add_expression(initial)
      @add_program(body)
    }
    :assign(name, value) => {
      @add_text('=', name)
      @add_expression(value)
    }
    :race(contenders) => {
      @add_number('>', contenders.size)
      for contender in contenders {
        @add_program(contender.body)
        @add_program(contender.follow_up)
      }
    }
  }
}

fn Shape.add_condition(edit self, condition: Condition<S, V, A>) {
  match condition {
    :present(signal) => @add_name('p', signal)
    :absent(signal) => @add_name('a', signal)
    :was_present(signal) => @add_name('w', signal)
    :decide(_, arguments) => {
      @add_number('d', arguments.size)
      for argument in arguments { @add_expression(argument) }
    }
    :negated(inner) => {
      @bytes.push('!')
      @add_condition(inner)
    }
    :all_of(parts) => {
      @add_number('&', parts.size)
      for part in parts { @add_condition(part) }
    }
    :any_of(parts) => {
      @add_number('|', parts.size)
      for part in parts { @add_condition(part) }
    }
  }
}

fn Shape.add_expression(edit self, expression: Expression<S, V, A>) {
  match expression {
    :constant(_) => @bytes.push('k')
    :value(signal) => @add_name('s', signal)
    :previous_value(signal) => @add_name('p', signal)
    :variable(name) => @add_text('v', name)
    :compute(_, arguments) => {
      @add_number('c', arguments.size)
      for argument in arguments { @add_expression(argument) }
    }
  }
}

fn Shape.add_signals(edit self, signals: [Signal<S, V>]) {
  @add_number('d', signals.size)
  for signal in signals {
    @add_name(if signal is :flag(_) { 'f' } else { 'v' }, signal.id())
  }
}

// Different names can print alike, so each is also given a number when it's first met.
fn Shape.add_name(edit self, letter: u8, name: S) {
  count = @numbers.size
  number = @numbers.get_or_insert(name, count)
  @add_number(letter, number)
  if number == count { @add_text('n', "{name}") }
}

fn Shape.add_text(edit self, letter: u8, text: Str) {
  @add_number(letter, text.size)
  @bytes.extend(text)
}

fn Shape.add_number(edit self, letter: u8, number: Size) {
  @bytes.push(letter)
  @bytes.put_le64(u64(number))
}
