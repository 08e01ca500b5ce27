// What the speed scripts share. Each job is timed against a baseline on the same machine, so it
// doesn't matter how fast that is.

// A busy machine can slow down any one run, so the job and its baseline are each judged by their
// best. A job that seems too slow gets more tries.
const least_tries = 3
const most_tries = 10

pub fn timed<T: Owned>(job: fn() -> T) -> (T, Duration) {
  start = Clock.monotonic()
  answer = job()
  (answer, Clock.monotonic() - start)
}

// Whether the job takes at most `allowance` times as long as the baseline. It reports both times.
// `check` gets the two answers from each try, and isn't timed.
pub fn keeps_pace<B: Owned, J: Owned>(
  name: Str,
  allowance: F64,
  baseline: fn() -> B,
  job: fn() -> J,
  check: fn(B, J) = check_nothing,
) -> Bool {
  var usual = F64.infinity(), taken = F64.infinity()
  for tries in 1..=most_tries {
    (baseline_answer, baseline_time) = timed(() => baseline())
    (job_answer, job_time) = timed(() => job())
    check(baseline_answer, job_answer)
    (usual, taken) =
      (min(usual, baseline_time.float_seconds()), min(taken, job_time.float_seconds()))
    if tries >= least_tries and taken <= usual * allowance { break }
  }

  ratio = (taken / usual).to_fixed(2)
  report = "{name}: {milliseconds(taken)} against {milliseconds(usual)}, or {ratio} times as long"
  if taken > usual * allowance { Log.line("too slow: {report}") } else { Console.print(report) }
  taken <= usual * allowance
}

pub fn check_nothing<B, J>(_baseline_answer: B, _job_answer: J) {}

fn milliseconds(seconds: F64) -> Text { "{(seconds * 1000.0).to_fixed(2)} ms" }

// Applies each link in turn, to compose a chain or to carry something along one.
pub fn after_each<T: Owned, L>(take start: T, links: [L], step: fn(T, L) -> T) -> T {
  var total = start
  for link in links { total = step(total, link) }
  total
}
