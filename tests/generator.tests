// Random programs, which share a few signals so that they often interact. `Machine.new` accepts all
// but the careless ones.
import lockstep { Abort, Condition, Contender, Expression, From, Signal }
import random
import ./helpers { Action, Name, Sample }
import ./longhand
import ./rewriting { map_parts }

pub type Generator {
  rng: random.Rng,
  // In longhand, it makes the same choices, but calls none of the package's combinators.
  is_longhand: Bool = false,
  is_careless: Bool = false,
}

// What a piece of a program may refer to.
type Scope { traps: List<Text> = [], readable: List<Text> = [], writable: List<Text> = [] }

pub fn Generator.new(seed: u32) -> Generator { Generator { rng: random.new(seed) } }

// Some programs can finish, and the rest start again whenever they do.
pub fn Generator.program(edit self) -> Sample {
  body: Sample = if @one_in(4) {
    @tangle()
  } else if @one_in(4) {
    :parallel([@statement(3, Scope {}), @contest()])
  } else {
    :parallel([@statement(3, Scope {}), @statement(4, Scope {})])
  }

  if @one_in(3) { body } else { :forever(:sequence([body, :pause]), "main") }
}

// Returns a program whose branches share variables freely, and that now and then misuses a name.
pub fn Generator.careless_program(edit self) -> Sample {
  @is_careless = true
  scope = Scope { readable: ["v", "w"], writable: ["v", "w"] }
  body = if @one_in(2) {
    Sample.parallel(@branches(@rng.below(3), scope))
  } else {
    @statement(3, scope)
  }

  @is_careless = false
  :with_variable("v", :constant(0), :with_variable("w", :constant(1), body))
}

// Returns a program that's mostly repeats, whose passes differ and wait for each other's signals.
pub fn Generator.looping_program(edit self) -> Sample {
  branches = List.filled_by(1 + @rng.below(3), _ => @varied_repeat(@rng.below(4), Scope {}))
  :forever(:sequence([:parallel(branches + [@simple_statement(Scope {})]), :pause]), "main")
}

fn Generator.varied_repeat(edit self, depth: Int, scope: Scope) -> Sample {
  count_turn: Sample = :assign("turn", :compute(:add, [:variable("turn"), :constant(1)]))
  inside = Scope { ..scope, readable: ["turn"] }
  parts = List.filled_by(1 + @rng.below(2), _ => @part_of_pass(depth, inside))
  :with_variable("turn", :constant(0), :repeat(@rng.below(6), :sequence([count_turn] + parts)))
}

fn Generator.part_of_pass(edit self, depth: Int, scope: Scope) -> Sample {
  if depth == 0 {
    return match @rng.below(4) {
      0 => :send(@pick([Name.m, :n]), :variable("turn"))
      1 => :when(@condition(0, scope), :sequence([]), :sequence([]))
      2 if @one_in(8) => :forever(@simple_statement(scope), @pick(["p", "q"]))
      else => @simple_statement(scope)
    }
  }

  if @one_in(4) { return @varied_repeat(depth - 1, scope) }
  label: Text = @pick(["t", "u"])
  inside = Scope { ..scope, traps: scope.traps + [label] }
  (a, b) = (@part_of_pass(depth - 1, inside), @part_of_pass(depth - 1, inside))
  :trap(label, match @rng.below(8) {
    0 => :sequence([a, b])
    1 => :with_signals([:flag(:y), :valued(:n, 1)], :parallel([a, b]))
    2 => :race([lockstep.contender(a, :emit(:z)), lockstep.contender(b)])
    3 => lockstep.weak_abort(@condition(1, scope), a, b, :this_instant)
    4 => :when(@condition(1, scope), a, b)
    else => :when(:decide(:above(@rng.below(5)), [:variable("turn")]), a, b)
  })
}

// Returns a program, and then the same one in longhand.
pub fn Generator.program_in_both_forms(edit self) -> (Sample, Sample) {
  var twin = Generator { ..self, is_longhand: true }
  (@program(), twin.program())
}

// Now and then an input comes twice, or is one that the step has to refuse.
pub fn Generator.inputs(edit self) -> List<Signal<Name, Int>> {
  valid: List<Signal<Name, Int>> = [:flag(:a), :flag(:b), :valued(:i, @rng.below(4))]
  odd: List<Signal<Name, Int>> = [
    :flag(:a),
    :valued(:i, 1),
    :valued(:i, 60),
    :valued(:i, 99),
    :valued(:i, 100),
    :valued(:i, -1),
    :flag(:i),
    :valued(:a, 1),
    :flag(:x),
    :valued(:m, 1),
    :flag(:s),
  ]

  var supplied = valid.filter(_ => @one_in(2))
  if @one_in(6) {
    supplied.append(List.filled_by(1 + @rng.below(3), _ => @pick(odd)))
  }

  @shuffled_items(supplied)
}

pub fn Generator.shuffled_items<T: Owned>(edit self, take items: List<T>) -> List<T> {
  @rng.shuffle(edit items)
  items
}

// Short branches that mostly wait for each other, so that one instant often has several cycles.
fn Generator.tangle(edit self) -> Sample {
  :parallel(List.filled_by(3 + @rng.below(4), _ => {
    awaited: Condition<Name, Int, Action> = :present(@pick([Name.x, :y, :z, :m, :n]))
    condition = if @one_in(3) { @condition(1, Scope {}) } else { awaited }
    Sample.when(condition, @statement(1, Scope {}), @statement(0, Scope {}))
  }))
}

// A race with a trap to leave and a variable to share.
fn Generator.contest(edit self) -> Sample {
  scope = Scope { traps: ["t"], readable: ["v"], writable: ["v"] }
  body: Sample = :sequence([@race(2, scope), @statement(1, scope), :pause])
  :with_variable("v", :constant(0), :trap("t", body))
}

fn Generator.one_in(edit self, count: Int) -> Bool { @rng.below(count) == 0 }

// The number of parts in a list, which is now and then none or one.
fn Generator.length(edit self) -> Size {
  if @one_in(8) { @rng.below(2) } else { 2 + @rng.below(3) }
}

fn Generator.pick<T: Copy + Owned>(edit self, choices: [T]) -> T {
  choices[@rng.below(choices.size)]
}

fn Generator.statement(edit self, depth: Int, scope: Scope) -> Sample {
  if depth == 0 or @one_in(8) { return @simple_statement(scope) }
  inner = depth - 1
  match @rng.below(18) {
    0..=3 => :sequence(List.filled_by(@length(), _ => @statement(inner, scope)))
    4 | 5 => :parallel(@branches(inner, scope))
    6 => :when(@condition(2, scope), @statement(inner, scope), @statement(inner, scope))
    7 => {
      body = @statement(inner, scope)
      :forever(if @one_in(2) { body } else { :sequence([body, :pause]) }, @pick(["p", "q"]))
    }
    8 => @repeat(inner, scope)
    9 => :abort(Abort {
      trigger: @condition(1, scope),
      body: @statement(inner, scope),
      handler: @statement(inner, scope),
      from: @pick(From.all),
      strength: @pick(lockstep.Strength.all),
    })
    10 => :suspend(@condition(1, scope), @statement(inner, scope))
    11 => {
      label: Text = @pick(["t", "u", "v"])
      :trap(label, @statement(depth, Scope { ..scope, traps: scope.traps + [label] }))
    }
    // x and m are never hidden, so that any part of the program can report on them.
    12 => {
      signals: List<Signal<Name, Int>> = [:flag(:y), :flag(:z), :valued(:n, @rng.below(4))]
      :with_signals(signals.filter(_ => not @one_in(3)), @statement(depth, scope))
    }
    13 | 14 => @combinator(inner, scope)
    15 | 16 => @race(inner, scope)
    else => {
      name: Text = @pick(["v", "w"])
      var within = copy scope
      within.readable.push_unique(name)
      within.writable.push_unique(name)
      :with_variable(name, @expression(1, scope), @statement(depth, within))
    }
  }
}

// Some repeats have a count that they could never reach, and leave by an exit after a few passes.
// Their longhand has a count that's only just too large, so the model can walk through every pass.
fn Generator.repeat(edit self, depth: Int, scope: Scope) -> Sample {
  passes: Size = @rng.below(if @one_in(3) { 8 } else { 4 })
  body = @statement(depth, scope)
  if @one_in(2) { return :repeat(passes, body) }
  counted: Sample = :sequence([
    :assign(pass_counter, :compute(:add, [:variable(pass_counter), :constant(1)])),
    :when(:decide(:above(passes), [:variable(pass_counter)]), :exit("enough"), body),
  ])

  count: Size = if @is_longhand { passes + 3 } else { 1_000_000_000_000 }
  :with_variable(pass_counter, :constant(0), :trap("enough", :repeat(count, counted)))
}

const pass_counter = "pass"

// Whether a repeat's body is that of one of those loops on data.
pub fn is_counted_pass(body: Sample) -> Bool {
  body is :sequence([:assign(name, _), ..]) and name == pass_counter
}

// Uses one of the combinators that are made of other pieces.
fn Generator.combinator(edit self, depth: Int, scope: Scope) -> Sample {
  trigger = @condition(1, scope)
  body = @statement(depth, scope)
  from = @pick(From.all)
  (short, long) = match @rng.below(10) {
    0 => (lockstep.halt<Name, Int, Action>(), longhand.halt())
    1 => (lockstep.sustain<Name, Int, Action>(:y), longhand.sustain(:y))
    2 | 3 => (lockstep.wait_for(trigger, from), longhand.wait_for(trigger, from))
    4..=6 => (lockstep.suspend(trigger, body, from), longhand.suspend(trigger, body, from))
    7 => (lockstep.restart_on(trigger, body), longhand.restart_on(trigger, body))
    else => (lockstep.whenever(trigger, body, from), longhand.whenever(trigger, body, from))
  }

  if @is_longhand { long } else { short }
}

// The follow-ups share variables freely.
fn Generator.race(edit self, depth: Int, scope: Scope) -> Sample {
  :race(@branches(depth, scope)
    .map(body => Contender { body, follow_up: @statement(depth, scope) }))
}

// Each variable that could be assigned either goes to one branch, or is only read by all of them.
fn Generator.branches(edit self, depth: Int, scope: Scope) -> List<Sample> {
  count = min(@length(), 3)
  if @is_careless { return List.filled_by(count, _ => @statement(depth, scope)) }

  owners = Map.of(scope.writable, name => (name, @rng.below(count + 1)))
  List.filled_by(count, branch => {
    readable =
      scope.readable.filter(name => owners.get(name) == branch or owners.get(name) == count)
    writable = scope.writable.filter(name => owners.get(name) == branch)
    @statement(depth, Scope { traps: scope.traps, readable, writable })
  })
}

// Returns a statement that takes no notice of what has been declared.
fn Generator.slip(edit self, scope: Scope) -> Sample {
  signal = @pick([Name.a, :i, :x, :m, :s])
  variable: Text = @pick(["v", "local"])
  match @rng.below(9) {
    0 => :emit(signal)
    1 => :send(signal, :constant(0))
    2 => :send(:m, if @one_in(2) { :value(signal) } else { :previous_value(signal) })
    3 => :when(if @one_in(2) { :absent(signal) } else { :was_present(signal) }, :pause, :pause)
    4 => :exit(@pick(["t", "u"]))
    5 => :assign(variable, :variable(@pick(["w", "local"])))
    6 => :with_variable(variable, :variable(variable), @slip(scope))
    7 => :with_signals([:flag(signal), :valued(:s, 0)], @slip(scope))
    else => :sequence([@statement(2, scope), @slip(scope)])
  }
}

fn Generator.simple_statement(edit self, scope: Scope) -> Sample {
  if @is_careless and @one_in(30) { return @slip(scope) }
  match @rng.below(24) {
    0..=3 => :emit(@pick([Name.x, :y, :z]))
    4..=6 => :send(@pick([Name.m, :m, :n, :n, :single]), @expression(1, scope))
    7..=9 if not scope.traps.is_empty() => :exit(@pick(scope.traps))
    10..=14 if not scope.writable.is_empty() =>
      :assign(@pick(scope.writable), @expression(1, scope))
    15 => :when(:present(:x), :emit(:saw_x), :emit(:missed_x))
    16 => :send(:read_m, :value(:m))
    17 => :when(@condition(1, scope), :emit(@pick([Name.x, :y, :z])), :sequence([]))
    else => :pause
  }
}

fn Generator.condition(edit self, depth: Int, scope: Scope) -> Condition<Name, Int, Action> {
  signal = @pick([Name.a, :a, :b, :b, :i, :x, :y, :z, :n])
  match @rng.below(if depth == 0 { 6 } else { 9 }) {
    0..=2 => :present(signal)
    3 => :absent(signal)
    4 => :was_present(signal)
    5 => :decide(:above(@rng.below(4)), [@expression(1, scope)])
    6 => :negated(@condition(depth - 1, scope))
    7 => :all_of(List.filled_by(@length(), _ => @condition(depth - 1, scope)))
    else => :any_of(List.filled_by(@length(), _ => @condition(depth - 1, scope)))
  }
}

fn Generator.expression(edit self, depth: Int, scope: Scope) -> Expression<Name, Int, Action> {
  match @rng.below(10) {
    0 => :value(@pick([Name.i, :m, :n]))
    1 | 2 => :previous_value(@pick([Name.i, :m, :n]))
    3..=6 if not scope.readable.is_empty() => :variable(@pick(scope.readable))
    7 | 8 if depth > 0 => {
      action: Action = if @one_in(6) { :divide } else { :add }
      :compute(action, [@expression(depth - 1, scope), @expression(depth - 1, scope)])
    }
    // Two 60s add up to a value that doesn't fit.
    else => :constant(if @one_in(8) { 60 } else { @rng.below(4) })
  }
}

// Returns the same program with the branches of every parallel and race in a random order.
pub fn Generator.shuffled(edit self, program: Sample) -> Sample {
  var piece = map_parts(program, part => @shuffled(part))
  if edit piece is :parallel(branches) { @rng.shuffle(edit branches) }
  if edit piece is :race(contenders) { @rng.shuffle(edit contenders) }
  piece
}
