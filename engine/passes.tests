import ../lockstep { max_passes }

fn first_turn(repeat_count: Size) -> Size {
  var passes = Passes.new(max_passes, repeat_count)
  while passes.start(NodeId(0)) {}
  passes.started
}

test "a first turn has 1,000 passes, or an equal share of 100,000, and at least one" {
  expect first_turn(each(1, 100)) == 1000
  expect first_turn(101) == 990
  expect first_turn(each(100_000, 100_001)) == 1
}
