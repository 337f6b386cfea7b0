#!/bin/sh
# Saves the demo's oven from a project that imports the package, and restores it in other runs.
set -eu

. test/new_project.sh

# The program is the demo with another main.
{
  printf 'import bytes { Bytes }\nimport json { Json, Tree }\n'
  sed 's|^import lockstep|import local/lockstep|; /^fn main/,$d' "$package/demo/main.stet"
  cat <<'END'
data Saved is Json, Bytes { oven: lockstep.Snapshot<Name, Value> }

fn save() {
  script: List<List<Signal<Name, Value>>> =
    [[], [:valued(:start, :seconds(3))], [], [:flag(:door_open)]]

  var oven = new_oven()
  for inputs in script { _ = oven.step(inputs, oven_rules()) }
  Console.print(json.encode(Saved { oven: oven.snapshot() }))
}

fn resume(saved: Saved) {
  var oven = new_oven()
  oven.restore(saved.oven, oven_rules())
  for _ in 0..5 { Console.print(describe(oven.step([], oven_rules()))) }
  Console.print("{bytes.try_decode<Saved>(bytes.encode(saved)) == saved}")
}

fn restore_a_crowd(saved: Saved) {
  var crowd = List.filled(10_000, new_oven())
  start = Clock.monotonic()
  for edit oven in crowd { oven.restore(saved.oven, oven_rules()) }
  elapsed = Clock.monotonic() - start
  Console.print(if elapsed < 1s { "under a second" } else { "{elapsed}" })
  Console.print("{crowd.all(oven => oven.snapshot() == saved.oven)}")
}

// Each way to replace one number, or to drop or repeat one entry of a list.
fn damaged(tree: Tree) -> List<Tree> {
  if tree.as_int() is some(number) {
    return [0, number + 1, -1, 1_000_000_000_000].map(other => json.from_int(other))
  }

  var all = List<Tree>()
  if tree is :list(items) {
    for at, item in items {
      var stand_ins: List<List<Tree>> = [[], [item, item]]
      for other in damaged(item) { stand_ins.push([other]) }
      for stand_in in stand_ins { all.push(:list(items[..at] + stand_in + items[at + 1..])) }
    }
  }

  if tree is :object(fields) {
    for at, name in fields.names {
      for other in damaged(fields.values[at]) {
        var changed = copy tree
        _ = changed.put(name, other)
        all.push(changed)
      }
    }
  }

  all
}

fn outcome_of(text: Str) -> Text {
  saved = json.try_decode<Saved>(text) else return "unreadable"
  var oven = new_oven()
  oven.restore(saved.oven, oven_rules()) catch refusal { return "{refusal}" }
  for _ in 0..20 { _ = oven.step([], oven_rules()) catch _ {} }
  "20 more steps"
}

fn main() {
  [job, argument] = Env.args() else return save()
  text = "{argument}"
  if job == "resume" { resume(json.decode<Saved>(text)) }
  if job == "crowd" { restore_a_crowd(json.decode<Saved>(text)) }
  if job == "damage" {
    outcomes = Set.of(damaged(json.parse(text).tree()).map(tree => outcome_of(tree.json())))
    for outcome in outcomes.keys().sorted() { Console.print(outcome) }
  }
}
END
} > src/main.stet

stet build -o oven > build.log 2>&1 || { cat build.log; exit 1; }

saved=$(./oven)

resumed='heat lamp display=1s
beep display=ready
beep
beep
-
true'

expect_output "$resumed" ./oven resume "$saved"

expect_output 'under a second
true' ./oven crowd "$saved"

expect_output '20 more steps
the saved or initial value of display is of the wrong type
the saved or initial value of start is of the wrong type
the snapshot is damaged
the snapshot is from a different program
unreadable' ./oven damage "$saved"

# This save was written before the package had races.
saved='{"oven": {
  "fingerprint": "53a562bc7709138f940efa7fe7e7fed1e7ffe2352aec16c1e63f062d2ff4a84a",
  "interface": ["start", "cancel", "door_open", "heat", "lamp", "beep", "display"],
  "point": {"running": {
    "pauses": [3, 22],
    "repeats": [],
    "signals": [
      {"id": 0, "signal": {"valued": ["start", {"seconds": 3}]}, "was_present": false},
      {"id": 1, "signal": {"flag": "cancel"}, "was_present": false},
      {"id": 2, "signal": {"flag": "door_open"}, "was_present": true},
      {"id": 3, "signal": {"flag": "heat"}, "was_present": false},
      {"id": 4, "signal": {"flag": "lamp"}, "was_present": true},
      {"id": 5, "signal": {"flag": "beep"}, "was_present": false},
      {"id": 6, "signal": {"valued": ["display", {"seconds": 2}]}, "was_present": false},
      {"id": 7, "signal": {"flag": "cooking"}, "was_present": false}
    ],
    "variables": [{"id": 0, "value": {"seconds": 1}}]
  }}
}}'

expect_output "$resumed" ./oven resume "$saved"
