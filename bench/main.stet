// Times the queue under standing overload, with backlogs from ten items to ten million. The time
// per call shouldn't grow with the backlog, beyond what the processor's caches explain.
import shedqueue { Settings, ShedQueue }

const rounds = 30_000_000

// Each microsecond two items arrive and one is served. Returns how many items came back.
fn run(backlog: Int) -> Int {
  var queue = ShedQueue<Int>.new(Settings {
    capacity: backlog,
    target: 1us,
    interval: backlog * 1us,
    timeout: backlog * 4us,
    overload_timeout: backlog * 1us,
  })

  var returned = 0
  for round in 0..rounds {
    now = MonotonicTime.distant_past() + round * 1us
    for _ in 0..2 { returned += queue.push(round, now).size }
    (next, drops) = queue.pop(now)
    returned += drops.size + if next is none { 0 } else { 1 }
  }

  returned + queue.close().size
}

fn main() {
  for backlog in [10, 1000, 100_000, 10_000_000] {
    start = Clock.monotonic()
    if run(backlog) != 2 * rounds { panic("the items that came back aren't those that went in") }
    nanoseconds = F64((Clock.monotonic() - start).micros()) * 1000.0 / F64(3 * rounds)
    Console.print("backlog {backlog.with_commas()}: {nanoseconds.to_fixed(1)} ns a call")
  }
}
