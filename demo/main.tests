import system { FakeLog, FakeStdout }

test "the oven cooks, waits for the door, beeps and cancels" {
  var stdout = FakeStdout.new()
  code = with Console = edit stdout, Log = FakeLog.new() { main() }
  expect code == 0
  expect stdout.out.utf8_lossy().lines() == [
    "-          -> -",
    "start=3s   -> heat lamp display=3s",
    "-          -> heat lamp display=2s",
    "door_open  -> lamp",
    "-          -> heat lamp display=1s",
    "-          -> beep display=ready",
    "-          -> beep",
    "door_open  -> lamp",
    "start=60s  -> heat lamp display=60s",
    "cancel     -> display=canceled",
  ]
}

data Controls { start: u8?, cancel: Bool, door_open: Bool }

test "no use of the controls is refused, or heats with the door open" (history: List<Controls>) {
  var oven = new_oven()
  for controls in history {
    var inputs = List<Signal<Name, Value>>()
    if controls.start is some(count) { inputs.push(:valued(:start, :seconds(count))) }
    if controls.cancel { inputs.push(:flag(:cancel)) }
    if controls.door_open { inputs.push(:flag(:door_open)) }
    outputs = oven.step(inputs, oven_rules())
    expect not (controls.door_open and outputs.has(:flag(:heat)))
  }
}
