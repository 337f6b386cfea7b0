// Snapshots that no machine could have given.
import lockstep {
  LiveData, RestoreRefusal, SavedRepeat, SavedSignal, SavedVariable, Snapshot, abort, assign,
  contender, emit, exit, halt, nothing, parallel, pause, race, repeat, sequence, suspend, trap,
  when, with_signals, with_variable,
}
import random
import ./generator { Generator }
import ./helpers { Name, Sample, after, attempt, start }

type Data = LiveData<Name, Int>

// A snapshot can't hold a number above this.
const largest = 1 << 56

fn changed(snapshot: Snapshot<Name, Int>, change: fn(edit Data)) -> Snapshot<Name, Int> {
  var damaged = copy snapshot
  if edit damaged.point is :running(live) { change(edit live) }
  damaged
}

// Tries every set of pieces as the pauses of a small program with no scopes or repeats, and returns
// those that are accepted. Pieces are numbered from 0, each after those inside it.
fn accepted_pauses(program: Sample) -> Text {
  var machine = start(program), accepted = List<Text>()
  interface = after(pause(), "-").snapshot().point
  for bits in 0..1024 {
    pauses = List.filled_by(10, id => Size(id)).filter(id => (bits >> id) % 2 == 1)
    snapshot = Snapshot { ..machine.snapshot(), point: interface }
    machine.restore(changed(snapshot, live => live.pauses = pauses)) catch :damaged { continue }
    accepted.push(pauses.map(id => "{id}").join("+"))
  }

  accepted.join(" ")
}

test "only a parallel can be paused in two places, and nothing but a pause is a place" {
  expect accepted_pauses(emit(:x)) == ""
  expect accepted_pauses(sequence([pause(), emit(:x), pause()])) == "0 2"
  expect accepted_pauses(when(:present(:a), pause(), pause())) == "0 1"
  expect accepted_pauses(abort(:present(:a), pause(), handler: pause())) == "0 1"
  expect accepted_pauses(parallel([pause(), sequence([pause(), pause()])])) == "0 1 0+1 2 0+2"
}

test "a branch that can't finish has to be running" {
  expect accepted_pauses(parallel([halt(), pause()])) == "0 0+2"
  expect accepted_pauses(trap("t", parallel([pause(), exit("t")]))) == ""
}

test "a sequence can't have got past a step that can't finish" {
  endless: Sample = each(
    halt(),
    parallel([halt(), nothing()]),
    sequence([halt(), nothing()]),
    suspend(:present(:a), with_signals([], halt())),
    when(:present(:a), halt(), exit("out")),
    abort(:present(:a), halt(), handler: exit("out")),
    trap("in", sequence([halt(), exit("out")])),
    race([]),
    race([contender(halt())]),
    race([contender(pause(), exit("out"))]),
  )

  expect accepted_pauses(trap("out", sequence([endless, pause()]))) == "0"
}

test "an exit only lets its own trap finish" {
  program: Sample = sequence([trap("t", exit("t")), pause(), trap("t", halt()), pause()])
  expect accepted_pauses(program) == "2 3"
}

test "a race has either all its bodies running, or some of its follow-ups" {
  expect accepted_pauses(race(List.filled(2, contender(pause(), pause())))) == "0+1 2 3 2+3"
}

test "a follow-up can't be running if its body can't finish" {
  expect accepted_pauses(race([contender(halt(), pause()), contender(pause(), pause())])) == "0+2 4"
}

test "follow-ups that share a variable can't be running together" {
  writer: Sample = sequence([pause(), assign("v", :constant(1))])
  racing: Sample = race(List.filled(2, contender(pause(), writer)))
  program: Sample = with_variable("v", :constant(0), racing)
  var machine = after(program, "-")
  at_bodies = machine.snapshot()
  expect machine.restore(changed(at_bodies, live => live.pauses = each([3], [6]))) succeeds
  expect machine.restore(changed(at_bodies, live => live.pauses = [3, 6])) fails :damaged
}

fn scoped() -> Sample {
  body: Sample =
    with_signals([:valued(:s, 1)], with_variable("v", :constant(2), repeat(3, pause())))
  sequence([body, body])
}

test "live data can't be missing, repeated, misnamed or from another scope" {
  :running(later) = after(scoped(), "- - - -").snapshot().point else panic("it's running")
  kind = each(0..16)
  damaged = changed(after(scoped(), "-").snapshot(), live => match kind {
    0 => live.pauses.clear()
    1 => live.repeats.clear()
    2 => live.signals.remove_range(0, 1)
    3 => live.variables.clear()
    4 => live.pauses.push(live.pauses[0])
    5 => live.repeats.push(live.repeats[0])
    6 => live.signals.push(later.signals[13])
    7 => live.variables.push(later.variables[0])
    8 => live.pauses = later.pauses
    9 => live.repeats = later.repeats
    10 => live.signals = later.signals
    11 => live.variables = later.variables
    12 => live.repeats[0].passes_started = 0
    13 => live.signals[13].signal = :flag(:s)
    14 => live.signals[0].signal = :valued(:a, 1)
    else => live.signals[13].signal = :valued(:m, 1)
  })

  var machine = start(scoped())
  expect machine.restore(damaged) fails :damaged

  var other = start(sequence([scoped()]))
  expect other.restore(damaged) fails :different_program
}

// Drops or repeats an entry, or brings one in from another snapshot.
fn disturb<T: Copy + Owned>(edit entries: List<T>, others: [T], edit rng: random.Rng) {
  at = rng.below(entries.size + 1)
  match rng.below(4) {
    0 => if at < entries.size { _ = entries.remove(at) }
    1 => if at < entries.size { entries.insert(at, entries[at]) }
    2 => if rng.choice(others) is some(other) { entries.insert(at, other) }
    else => entries = copy others
  }
}

fn damage(edit live: Data, other: Data, edit rng: random.Rng) {
  number: Size = if rng.below(8) == 0 { largest } else { rng.below(40) }
  match rng.below(8) {
    0 | 1 => disturb(edit live.pauses, other.pauses, edit rng)
    2 => disturb(edit live.pauses, [number], edit rng)
    3 => disturb(edit live.repeats, other.repeats, edit rng)
    4 => disturb(edit live.signals, other.signals, edit rng)
    5 => disturb(edit live.variables, other.variables, edit rng)
    6 => for edit saved in live.repeats { saved.passes_started = number }
    else => for edit saved in live.pauses { saved = min(saved + rng.below(3), largest) }
  }
}

test "a damaged snapshot is refused and changes nothing, or gives a machine that runs" (seed: u32) {
  var generator = Generator.new(seed), rng = random.new(seed)
  for _ in 0..10 {
    var machine = start(generator.program()), seen = List<Data>()
    for _ in 0..8 {
      _ = attempt(edit machine, generator.inputs())
      before = machine.snapshot()
      :running(intact) = before.point else continue
      seen.push(intact)
      for _ in 0..5 {
        damaged = changed(before, live => {
          for _ in 0..=rng.below(2) { damage(edit live, seen[rng.below(seen.size)], edit rng) }
        })

        var receiver = copy machine
        receiver.restore(damaged) catch refusal {
          expect refusal == :damaged and receiver.snapshot() == before
          continue
        }

        // Nothing was dropped or made up, and each later point is one that the program can be at.
        expect receiver.snapshot() == damaged
        for _ in 0..3 {
          _ = attempt(edit receiver, generator.inputs())
          receiver.restore(receiver.snapshot())
        }
      }
    }
  }
}
