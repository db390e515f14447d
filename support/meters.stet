// What a script has cost so far.
import unix { Process }

// The most memory that this program has held, in bytes.
pub fn peak_memory() -> Int {
  :ok(_, _, bytes) = Process.resource_usage() else panic("the system should say")
  bytes
}

// The processor's time that it has used.
pub fn time_used() -> Duration {
  :ok(user, system, _) = Process.resource_usage() else panic("the system should say")
  (user + system) * 1us
}
