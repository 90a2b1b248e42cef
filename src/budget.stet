// Gives up on work that takes too much time or memory, and prints nothing about it.
//
// The runtime reports each stop at one of its own `tasks.Limits` as it would a crash, but not a
// cancel. So the work runs with no limits, and a second task watches it and cancels it.
import runtime
import tasks

// With each line, a program can double its types, its chains or the time to solve it, and no key is
// read during a move. A program of 2,000 plain lines needs less than a tenth of these.
const max_cpu_time = 5s
const max_bytes = 512 << 20

const watch_interval = 5ms

// Returns none if the work was given up. If it panics, so does this.
pub fn attempt<R: Copy + Owned>(work: concurrent fn() -> R) -> R? {
  tasks.cancel_when(
    () => some(tasks.isolated_yielding(tasks.Limits {}, forever, work)),
    wait_until_spent,
  ) catch stop {
    if stop.reason is :panic { panic("a bug stopped the work") }
    none
  }
}

fn wait_until_spent() {
  var start = usage()
  while tasks.sleep(watch_interval) is :woke {
    now = usage()

    // A reading can be a little old, so the first may still count work that was just given up.
    start.bytes = min(start.bytes, now.bytes)
    if now.cpu_micros - start.cpu_micros > max_cpu_time.micros() { return }
    if now.bytes - start.bytes > max_bytes { return }

    // On a small machine, the runtime would soon stop the work at the process's own limit.
    if runtime.read(:memory_limit) is some(limit) and now.bytes > limit / 4 * 3 { return }
  }
}

type Usage { cpu_micros: Int, bytes: Int }

// Nothing is measured in a test, so only test/run.stet sees work given up.
fn usage() -> Usage {
  (some(cpu_micros), some(bytes)) = (runtime.read(:cpu_micros), runtime.read(:memory))
    else return Usage { cpu_micros: 0, bytes: 0 }
  Usage { cpu_micros, bytes }
}
