// The terms that claims about the compiler are written in. None of this is compiled.
part of code

spec fn Compiler.declarations(self, name: Text) -> [VariableId] { @variables.get(name) else [] }

// Whether it's in the same scope as it was earlier, and has forgotten no use.
spec fn Compiler.continues(self, earlier: Compiler<S, V, A>) -> Bool {
  earlier.uses.is_prefix_of(@uses)
    and every name: Text { @declarations(name) == earlier.declarations(name) }
}

// Whether it has noted a use of the variable that's in scope under this name, since it was earlier.
spec fn Compiler.has_noted(
  self,
  name: Text,
  is_assignment: Bool,
  earlier: Compiler<S, V, A>,
) -> Bool {
  @declarations(name).last() is some(variable)
    and any at in earlier.uses.size..@uses.size { @uses[at] == Use { variable, is_assignment } }
}

spec fn Compiler.has_noted_program(
  self,
  program: Program<S, V, A>,
  earlier: Compiler<S, V, A>,
) -> Bool {
  every name: Text {
    every assigns: Bool {
      if touches(program, name, assigns) { @has_noted(name, assigns, earlier) }
    }
  }
}

spec fn Compiler.has_noted_condition(
  self,
  condition: Condition<S, V, A>,
  earlier: Compiler<S, V, A>,
) -> Bool {
  every name: Text {
    if condition_reads(condition, name) { @has_noted(name, false, earlier) }
  }
}

spec fn Compiler.has_noted_expression(
  self,
  expression: Expression<S, V, A>,
  earlier: Compiler<S, V, A>,
) -> Bool {
  every name: Text {
    if expression_reads(expression, name) { @has_noted(name, false, earlier) }
  }
}

spec fn is_summary(usage: Usage, uses: [Use], from: Int) -> Bool {
  every at, use in uses {
    if from <= at { usage.has(use) }
  }
}
