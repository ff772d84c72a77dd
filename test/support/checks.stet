// How the scripts check an answer, and how long it took.

pub fn check(is_true: Bool, what: Str) {
  if not is_true { panic("expected that {what}") }
}

// Runs rounds numbered from 0. It looks at the clock after each one, so that calls which have
// become slow are reported at the time limit, and not hours later.
pub fn check_quick<E>(calls: Str, rounds: Int, time_limit: Duration, round: fn(Int) fails E)
    fails E {
  began = Clock.monotonic()
  for i in 0..rounds {
    round(i)
    if Clock.monotonic() - began > time_limit {
      panic("{calls}: only {i} of {rounds} rounds were done in {time_limit}")
    }
  }
}
