// Counts the passes of repeats that start in an instant.

pub type Passes {
  pub readonly limit: Size,
  pub readonly started: Size = 0,
  pub readonly are_too_many: Bool = false,
}
  // No pass starts beyond the limit, and none is refused before it.
  claim @started <= @limit and (not @are_too_many or @started == @limit)

pub fn Passes.new(limit: Size) -> Passes { Passes { limit } }

// Returns whether the pass may start.
pub fn Passes.start(edit self) -> Bool {
  claim result == (old @started < @limit)
  claim @started == old @started + if result { 1 } else { 0 }
  claim @are_too_many == not result

  if @started == @limit { @are_too_many = true } else { @started += 1 }
  not @are_too_many
}
