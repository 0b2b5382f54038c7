// Timers for the scripts in test/.

pub fn time_of(work: fn()) -> Duration {
  started = Clock.monotonic()
  work()
  Clock.monotonic() - started
}

// The quickest try is the one that the rest of the machine disturbed least.
pub fn quickest_of(tries: Size, work: fn()) -> Duration {
  List.filled_by(tries, _ => time_of(work)).min() else panic("there was a try")
}
