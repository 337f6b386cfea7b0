// Checks a program, and turns it into numbered nodes whose names have been resolved. Snapshots hold
// these numbers, so existing saves depend on how they're given out.
part code_terms

import ../lockstep { Condition, Contender, Expression, From, Mistake, Program, Signal, Strength }
import ./fingerprint { fingerprint_of }
import ./clashes {
  bodies_keep_apart, clash, condition_reads, expression_reads, is_clash_free, keep_apart, touches,
}
import ./usage { Usage, Use }

pub type NodeId = index of Code.nodes

// These stand for declarations, so two scopes that declare the same name have different ids.
pub type SignalId = index of Code.signals
pub type VariableId = index of Code.variables

// These mirror the cases of Program, Condition and Expression. Each declaration of a variable has
// its own storage, so `with_variable` becomes an assignment followed by the body.
pub type Node<V: Owned, A> =
  | pause
  | emit(SignalId)
  | send(SignalId, Term<V, A>)
  // The steps' ids are in ascending order.
  | sequence(List<NodeId>)
  | parallel(List<NodeId>)
  | when(Test<V, A>, NodeId, NodeId)
  | forever(NodeId, name: Text)
  | repeat(Size, NodeId)
  | abort(AbortNode<V, A>)
  | suspend(Test<V, A>, NodeId)
  | trap(NodeId, has_exit: Bool)
  | exit(traps_passed: Size)
  | with_signals(List<SignalId>, NodeId)
  | assign(VariableId, Term<V, A>)
  | race(RaceNode)

pub data AbortNode<V: Owned, A> {
  trigger: Test<V, A>,
  body: NodeId,
  handler: NodeId,
  from: From,
  strength: Strength,
}

// There's at least one body, and a follow-up for each. All the bodies come before the follow-ups.
pub data RaceNode {
  bodies: List<NodeId>,
  follow_ups: List<NodeId>,
  // Where each follow-up's uses start in `Code.uses`, and then where the last one's end.
  first_uses: List<Size>,
}

pub fn RaceNode.is_follow_up(self, child: NodeId) -> Bool { child >= @follow_ups[0] }

pub type Test<V: Owned, A> =
  | present(SignalId)
  | was_present(SignalId)
  | decide(A, List<Term<V, A>>)
  | negated(Test<V, A>)
  | all_of(List<Test<V, A>>)
  | any_of(List<Test<V, A>>)

pub type Term<V: Owned, A> =
  | constant(Frozen<V>)
  | value(SignalId)
  | previous_value(SignalId)
  | variable(VariableId)
  | compute(A, List<Term<V, A>>)

pub data Code<S: Key + Copy + Owned, V: Copy + Owned, A: Copy + Owned> {
  // Each node comes after its children, so the last is the whole program.
  nodes: List<Node<V, A>> = [],
  // The inputs come first, and then the outputs.
  signals: List<Signal<S, V>> = [],
  // The valued signals' initial values again, in a form that every visit to a scope can share.
  initial_values: Map<SignalId, Frozen<V>> = Map(),
  variables: List<Text> = [],
  // The body of each `with_variable`, and the variable that it declares.
  variable_scopes: Map<NodeId, VariableId> = Map(),
  // Every use of a variable, in the order of the nodes.
  uses: List<Use> = [],
  repeat_count: Size = 0,
  inputs: Map<S, SignalId> = Map(),
  outputs: List<SignalId> = [],
  fingerprint: Text = "",
}

pub fn Code.new<S: Key + Copy + Owned + Shown, V: Copy + Owned, A: Copy + Owned>(
  program: Program<S, V, A>,
  inputs: [Signal<S, V>],
  outputs: [Signal<S, V>],
) -> Code<S, V, A> fails Mistake<S> {
  claim if succeeds { is_clash_free(program) }

  var compiler = Compiler<S, V, A> { code: Code {} }
  ids = compiler.declare(inputs + outputs)
  for at, input in inputs { compiler.code.inputs[input.id()] = ids[at] }
  compiler.code.outputs.extend(ids[inputs.size..])
  _ = compiler.compile(program)
  compiler.code.uses = take compiler.uses
  compiler.code.repeat_count = compiler.code.nodes.count(node => node is :repeat(_, _))
  compiler.code.fingerprint = fingerprint_of(program, inputs, outputs)
  compiler.code
}

pub fn Code.root(self) -> NodeId { NodeId(@nodes.size - 1) }

pub fn Code.interface_size(self) -> Size { @inputs.size + @outputs.size }

// The names of the inputs and then the outputs.
pub fn Code.interface(self) -> List<S> {
  @signals[..@interface_size()].map(signal => copy signal.id())
}

// Returns the variables that keep some of a race's follow-ups from running side by side. The
// winners are positions among its contenders.
pub fn Code.contested_variables(self, race: RaceNode, winners: [Int]) -> Set<VariableId> {
  var earlier = Usage {}, contested = Set<VariableId>()
  if winners.size < 2 { return contested }
  for winner in winners {
    uses = @uses[race.first_uses[winner]..race.first_uses[winner + 1]]
    for use in uses {
      if earlier.clashes_with(use) { contested.add(use.variable) }
    }

    earlier.add(uses)
  }

  contested
}

type Compiler<S: Key + Copy + Owned, V: Copy + Owned, A: Copy + Owned> {
  code: Code<S, V, A>,
  // The declarations that are in scope for each name, with the innermost last.
  signals: Map<S, List<SignalId>> = Map(),
  variables: Map<Text, List<VariableId>> = Map(),
  traps: List<Text> = [],
  // The positions of those traps that an exit has been found for.
  exited_traps: Set<Size> = Set(),
  // Every use of a variable in the code that has been compiled so far.
  uses: List<Use> = [],
}

fn Compiler.compile(edit self, program: Program<S, V, A>) -> NodeId fails Mistake<S> {
  claim if succeeds { is_clash_free(program) and @continues(old self) }
  claim if succeeds { @has_noted_program(program, old self) }

  node: Node<V, A> = match program {
    :pause => :pause
    :emit(signal) => :emit(@flag(@emitted_signal(signal)))
    :send(signal, value) => :send(@valued(@emitted_signal(signal)), @compile_term(value))
    :sequence(steps) => :sequence(@compile_steps(steps))
    :parallel(branches) => :parallel(@compile_branches(branches))
    :when(condition, then, otherwise) => {
      :when(@compile_test(condition), @compile(then), @compile(otherwise))
    }
    :forever(body, name) => :forever(@compile(body), name)
    :repeat(count, body) => :repeat(count, @compile(body))
    :abort(abort) => :abort(AbortNode {
      trigger: @compile_test(abort.trigger),
      body: @compile(abort.body),
      handler: @compile(abort.handler),
      from: abort.from,
      strength: abort.strength,
    })
    :suspend(condition, body) => :suspend(@compile_test(condition), @compile(body))
    :trap(label, body) => {
      @traps.push(label)
      compiled = @compile(body)
      _ = @traps.pop()
      :trap(compiled, has_exit: @exited_traps.swap_remove(@traps.size))
    }
    :exit(label) => {
      at = @traps.find_last_where(other => other == label)
        else fail Mistake<S>.exit_outside_trap(label)

      @exited_traps.add(at)
      :exit(@traps.size - 1 - at)
    }
    :with_signals(signals, body) => {
      ids = @declare(signals)
      compiled = @compile(body)
      for signal in signals { _ = @signals.get_or_insert(signal.id(), []).pop() }
      :with_signals(ids, compiled)
    }
    :with_variable(name, initial, body) => {
      id = VariableId(@code.variables.size)
      @code.variables.push(name)
      setup = @add(:assign(id, @compile_term(initial)))
      @variables.get_or_insert(name, []).push(id)
      compiled = @compile(body)
      _ = @variables.get_or_insert(name, []).pop()
      @code.variable_scopes[compiled] = id
      :sequence([setup, compiled])
    }
    :assign(name, value) => :assign(@use_variable(name, is_assignment: true), @compile_term(value))
    // This halts, since a snapshot needs a pause to say where a branch is.
    :race([]) => :forever(@add(:pause), "")
    :race(contenders) => :race(@compile_race(contenders))
  }

  @add(node)
}

fn Compiler.add(edit self, take node: Node<V, A>) -> NodeId {
  @code.nodes.push(node)
  NodeId(@code.nodes.size - 1)
}

fn Compiler.compile_steps(edit self, steps: [Program<S, V, A>]) -> List<NodeId> fails Mistake<S> {
  claim if succeeds {
    @continues(old self) and every step in steps { is_clash_free(step) }
  }

  claim if succeeds {
    every step in steps { @has_noted_program(step, old self) }
  }

  var compiled = List<NodeId>()
  for step in steps { compiled.push(@compile(step)) }

  compiled
}

// Refuses branches that could clash over a variable.
fn Compiler.compile_branches(edit self, branches: [Program<S, V, A>]) -> List<NodeId>
    fails Mistake<S> {
  claim if succeeds { keep_apart(branches) }
  claim if succeeds {
    @continues(old self) and every branch in branches { is_clash_free(branch) }
  }

  claim if succeeds {
    every branch in branches { @has_noted_program(branch, old self) }
  }

  var usage = Usage {}, compiled = List<NodeId>()
  for at, branch in branches {
    // The branches so far are sound, and their uses have been noted.
    invariant @continues(old self) and every done in 0..at { is_clash_free(branches[done]) }
    invariant every done in 0..at { @has_noted_program(branches[done], old self) }

    invariant is_summary(usage, @uses, old @uses.size)

    // Each was checked against that summary of the ones before it.
    invariant keep_apart(branches[..at])

    first_use = @uses.size
    compiled.push(@compile(branch))
    @check_branch(first_use, edit usage)
    prove every earlier in 0..at {
      every name: Text { not clash(branch, branches[earlier], name) }
    }
  }

  compiled
}

// Its bodies are checked as branches are. They're compiled in place, since a list of them would be
// a copy, which nested races would make again at every level.
fn Compiler.compile_race(edit self, contenders: [Contender<S, V, A>]) -> RaceNode fails Mistake<S> {
  claim if succeeds { @continues(old self) and bodies_keep_apart(contenders) }
  claim if succeeds {
    every contender in contenders {
      is_clash_free(contender.body) and is_clash_free(contender.follow_up)
    }
  }

  claim if succeeds {
    every contender in contenders {
      @has_noted_program(contender.body, old self)
        and @has_noted_program(contender.follow_up, old self)
    }
  }

  var usage = Usage {}, bodies = List<NodeId>()
  for at, contender in contenders {
    invariant @continues(old self) and every done in 0..at { is_clash_free(contenders[done].body) }
    invariant every done in 0..at { @has_noted_program(contenders[done].body, old self) }

    invariant is_summary(usage, @uses, old @uses.size)
    invariant bodies_keep_apart(contenders[..at])

    first_use = @uses.size
    bodies.push(@compile(contender.body))
    @check_branch(first_use, edit usage)
  }

  // The follow-ups only run side by side after a tie, so they aren't checked until there is one.
  var follow_ups = List<NodeId>(), first_uses: List<Size> = [@uses.size]
  for contender in contenders {
    follow_ups.push(@compile(contender.follow_up))
    first_uses.push(@uses.size)
  }

  RaceNode { bodies, follow_ups, first_uses }
}

// Checks the branch that has just been compiled against those before it, and adds it to them.
fn Compiler.check_branch(self, first_use: Size, edit others: Usage) fails Mistake<S> {
  claim others.includes(old others)
  claim if succeeds {
    every at, use in @uses {
      if at >= first_use { others.has(use) and not (old others).clashes_with(use) }
    }
  }

  if @uses[first_use..].first_where(use => others.clashes_with(use)) is some(use) {
    fail :shared_variable(@code.variables[use.variable])
  }

  others.add(@uses[first_use..])
}

fn Compiler.compile_test(edit self, condition: Condition<S, V, A>) -> Test<V, A> fails Mistake<S> {
  claim if succeeds { @continues(old self) }
  claim if succeeds { @has_noted_condition(condition, old self) }

  match condition {
    :present(signal) => :present(@signal(signal))
    :absent(signal) => :negated(:present(@signal(signal)))
    :was_present(signal) => :was_present(@signal(signal))
    :decide(action, arguments) => :decide(action, arguments.map(term => @compile_term(term)))
    :negated(inner) => :negated(@compile_test(inner))
    :all_of(parts) => :all_of(parts.map(part => @compile_test(part)))
    :any_of(parts) => :any_of(parts.map(part => @compile_test(part)))
  }
}

fn Compiler.compile_term(edit self, expression: Expression<S, V, A>) -> Term<V, A>
    fails Mistake<S> {
  claim if succeeds { @continues(old self) }
  claim if succeeds { @has_noted_expression(expression, old self) }

  match expression {
    :constant(value) => :constant(Frozen.of(value))
    :value(signal) => :value(@valued(@signal(signal)))
    :previous_value(signal) => :previous_value(@valued(@signal(signal)))
    :variable(name) => :variable(@use_variable(name, is_assignment: false))
    :compute(action, arguments) => :compute(action, arguments.map(term => @compile_term(term)))
  }
}

// Brings the signals of one scope into view.
fn Compiler.declare(edit self, signals: [Signal<S, V>]) -> List<SignalId> fails Mistake<S> {
  first = SignalId(@code.signals.size)
  signals.map(signal => {
    edit visible = @signals.get_or_insert(signal.id(), [])
    if visible.last() is some(other) and other >= first {
      fail Mistake<S>.declared_twice(signal.id())
    }

    id = SignalId(@code.signals.size)
    @code.signals.push(signal)
    if signal is :valued(_, initial) { @code.initial_values[id] = Frozen.of(initial) }
    visible.push(id)
    id
  })
}

fn Compiler.signal(self, name: S) -> SignalId fails Mistake<S> {
  @signals.get(name)?.last() else fail :undeclared_signal(name)
}

fn Compiler.emitted_signal(self, name: S) -> SignalId fails Mistake<S> {
  id = @signal(name)
  if @code.inputs.get(name) == id { fail :emits_input(name) }
  id
}

fn Compiler.flag(self, id: SignalId) -> SignalId fails Mistake<S> {
  if @code.signals[id] is :valued(name, _) { fail Mistake<S>.needs_value(name) }
  id
}

fn Compiler.valued(self, id: SignalId) -> SignalId fails Mistake<S> {
  if @code.signals[id] is :flag(name) { fail Mistake<S>.has_no_value(name) }
  id
}

fn Compiler.use_variable(edit self, name: Str, is_assignment: Bool) -> VariableId fails Mistake<S> {
  variable: VariableId = @variables.get(name)?.last() else fail Mistake<S>.undeclared_variable(name)
  @uses.push(Use { variable, is_assignment })
  variable
}
