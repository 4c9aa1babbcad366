// A simulated web server that can answer one request each millisecond. It meets a burst, and then
// twice as many requests as it can answer. Time is simulated, so every run prints the same.
import shedqueue { Drop, Settings, ShedQueue }

data Request { sent: MonotonicTime }

table Phase | duration_ms: Int | requests_per_ms: Int {
  steady    | 200              | 1
  burst     | 5                | 10
  lull      | 100              | 0
  overload  | 1000             | 2
  quiet     | 100              | 0
  recovered | 200              | 1
}

type Tally { waits: List<Duration> = [], rejected: Int = 0, overloaded_ms: Int = 0 }

// A real server would answer each of these with a 503.
fn Tally.reject(edit self, drops: [Drop<Request>]) { @rejected += drops.size }

// Takes in one millisecond's requests, and answers one.
fn run_millisecond(
  edit queue: ShedQueue<Request>,
  edit tally: Tally,
  phase: Phase,
  now: MonotonicTime,
) {
  for _ in 0..phase.requests_per_ms { tally.reject(queue.push(Request { sent: now }, now)) }

  (next, drops) = queue.pop(now)
  tally.reject(drops)
  if next is some(request) { tally.waits.push(now - request.sent) }
  if queue.is_overloaded() { tally.overloaded_ms += 1 }
}

fn print_row(cells: [Text]) {
  Console.print(cells.map(cell => cell.pad_start(12)).join(""))
}

fn main() {
  var queue = ShedQueue<Request>.new(Settings {
    capacity: 1000,
    target: 5ms,
    interval: 100ms,
    timeout: 500ms,
    overload_timeout: 20ms,
  })

  var now = Clock.monotonic()
  print_row(["phase", "answered", "rejected", "median wait", "overloaded"])
  for phase in Phase.all {
    var tally = Tally {}
    for _ in 0..phase.duration_ms {
      run_millisecond(edit queue, edit tally, phase, now)
      now += 1ms
    }

    waits = tally.waits.sorted()
    median = waits.get(waits.size / 2).map(wait => "{wait.ms()}ms") else "-"
    print_row([phase.name, "{waits.size}", "{tally.rejected}", median, "{tally.overloaded_ms}ms"])
  }
}
