// Checks that work on a long chain doesn't take much longer than composing it did. That time grows
// as the square of its length, so at this length a job whose time grows faster stands out, however
// fast the machine is.

import rotations { Fraction, Rotation, shorten }

const link_count = 6000

// How many times as long as composing a job may take.
const allowance = 15

fn time_of<T: Owned>(job: fn() -> T) -> Duration {
  start = Clock.monotonic()
  _ = job()
  Clock.monotonic() - start
}

fn composed(links: [Rotation]) -> Rotation {
  var total = Rotation.identity()
  for link in links { total = total.then(link) }
  total
}

// A busy machine can slow down any one run, so a job gets three.
fn keeps_pace<T: Owned>(name: Str, links: [Rotation], job: fn() -> T) -> Bool {
  for _ in 0..3 {
    (composing, taken) = (time_of(() => composed(links)), time_of(() => job()))
    Console.print("{name}: {taken.ms()} ms, and composing took {composing.ms()} ms")
    if taken <= composing * allowance { return true }
  }

  Log.line("too slow: {name}")
  false
}

fn main() -> u8 {
  links = List.filled_by(link_count, i => Rotation.from_half_tangent(Fraction(i + 1, 30_011)))
  chain = composed(links)
  results = [keeps_pace("shorten by a bit", links, () => shorten(chain, chain.bits() - 1))]
  if results.has(false) { 1 } else { 0 }
}
