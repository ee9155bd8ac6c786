// How the scripts measure time and memory, and how they fail.

import unix { Process }

pub data Wrong { what: Text }

// Other programs disturb the processor's time less than the clock's.
pub fn processor_time() -> Duration {
  :ok(user, system, _) = Process.resource_usage() else panic("the usage is known")
  1us * (user + system)
}

// The most bytes that the script has used at once, so far.
pub fn peak_memory() -> Int {
  :ok(_, _, peak) = Process.resource_usage() else panic("the usage is known")
  peak
}

pub fn duration_of<E>(work: fn() fails E) -> Duration fails E {
  start = processor_time()
  work()
  processor_time() - start
}

// A busy machine slows some calls, but not the quickest of many.
pub fn quickest<E>(work: fn() fails E) -> Duration fails E {
  var least = duration_of(work)
  for _ in 0..20 { least = min(least, duration_of(work)) }
  least
}

// Prints how long the work took, and sets it no limit.
pub fn timed<E>(title: Str, work: fn() fails E) -> ignorable Duration fails E {
  duration = duration_of(work)
  print_time(title, duration)
  duration
}

pub fn check_time(title: Str, duration: Duration, limit: Duration) {
  print_time(title, duration)
  if duration > limit {
    fail Wrong { what: "{title} took {duration}, which is over {limit}" }
  }
}

fn print_time(title: Str, duration: Duration) { Console.print("{title.pad_end(56)}{duration}") }
