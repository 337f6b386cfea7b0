// How branches that run side by side use variables.
import ./code { VariableId }

pub data Use { variable: VariableId, is_assignment: Bool }

// The variables that some branches use, and those of them that they assign.
pub data Usage { used: Set<VariableId> = Set(), assigned: Set<VariableId> = Set() }

// Whether the branches' order would matter, if one beside them made this use.
pub fn Usage.clashes_with(self, use: Use) -> Bool {
  @assigned.has(use.variable) or (use.is_assignment and @used.has(use.variable))
}

pub fn Usage.add(edit self, uses: [Use]) {
  claim @includes(old self) and every use in uses { @has(use) }

  for use in uses {
    @used.add(use.variable)
    if use.is_assignment { @assigned.add(use.variable) }
  }
}

// The claims about a Usage are written in these terms, which are never compiled.

pub spec fn Usage.has(self, use: Use) -> Bool {
  @used.has(use.variable) and (@assigned.has(use.variable) or not use.is_assignment)
}

pub spec fn Usage.includes(self, other: Usage) -> Bool {
  every use: Use {
    if other.has(use) { @has(use) }
  }
}
