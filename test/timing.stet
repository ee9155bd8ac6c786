// What the scripts that time moves and scaling share.

import unix { Process }

pub data Wrong { what: Text }

// Other programs disturb the processor's time less than the clock's.
pub fn processor_time() -> Duration {
  :ok(user, system, _) = Process.resource_usage() else panic("the usage is known")
  1us * (user + system)
}

pub fn duration_of<E>(work: fn() fails E) -> Duration fails E {
  start = processor_time()
  work()
  processor_time() - start
}

pub fn check_time(title: Str, duration: Duration, limit: Duration) {
  Console.print("{title.pad_end(56)}{duration}")
  if duration > limit {
    fail Wrong { what: "{title} took {duration}, which is over {limit}" }
  }
}
