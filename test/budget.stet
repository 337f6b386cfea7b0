// Runs the scripts' checks under limits, so that one which would take all the memory or time is
// stopped and reported.
import tasks

pub type Checks { failures: Size = 0 }
pub data ChecksFailed { count: Size }

pub fn Checks.new() -> Checks { Checks {} }

// The time is the processor's, so other work on the machine hardly affects it.
pub fn Checks.run<E: Copy>(
  edit self,
  what: Str,
  time: Duration,
  megabytes: Int,
  check: concurrent fn() -> Bool fails E,
) fails E {
  start = Clock.monotonic()
  limits = tasks.Limits { cpu: :total(time), memory: megabytes * 1_000_000 }
  is_right = tasks.isolated(limits: limits, () => check()) catch tasks.StopReport(report) {
    return @report(what, "{report}")
  }

  if not is_right { return @report(what, "wrong answer") }
  Console.print("{what}: {Clock.monotonic() - start}")
}

fn Checks.report(edit self, what: Str, why: Str) {
  Console.print("FAILED {what}: {why}")
  @failures += 1
}

pub fn Checks.finish(self) fails ChecksFailed {
  if @failures > 0 { fail ChecksFailed { count: @failures } }
}
