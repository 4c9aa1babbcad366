// Overload that `is_overloaded` doesn't show, and what README.md advises for it.
import shedqueue { Drop, Reason, Settings, ShedQueue }
import ./helpers { at, usual, with_capacity }

// What a health check could have seen during a run.
type Seen { drops: List<Drop<Int>> = [], overloaded_pushes: Int = 0 }

fn Seen.count(self, reason: Reason) -> Int { @drops.count(drop => drop.reason == reason) }

// Pushes an item every `gap_ms` and pops one every `work_ms`, or never if that's none.
fn run(settings: Settings, duration_ms: Int, gap_ms: Int, work_ms: Int?) -> Seen {
  var queue = ShedQueue<Int>.new(settings), seen = Seen {}
  for ms in 0..duration_ms {
    now = at(ms * 1ms)
    if ms % gap_ms == 0 {
      seen.drops.append(queue.push(ms, now))
      if queue.is_overloaded() { seen.overloaded_pushes += 1 }
    }

    if work_ms is some(work) and ms % work == 0 { seen.drops.append(queue.pop(now).1) }
  }

  seen
}

test "if shedding keeps emptying a queue that nobody serves, only its drops show the overload" {
  seen = run(with_capacity(1000), duration_ms: 10_000, gap_ms: 20, work_ms: none)
  expect seen.overloaded_pushes == 0 and seen.count(:shed) == 498
}

test "a busy queue hides its overload if it's small enough to refuse the newcomers" {
  seen = run(with_capacity(4), duration_ms: 10_000, gap_ms: 1, work_ms: none)
  expect seen.overloaded_pushes == 0 and seen.count(:shed) == 376
}

test "a camera's new frames are refused, unless the overload timeout is long enough" {
  (overload_timeout, refused) = each((20ms, 450), (110ms, 1))
  settings = Settings { ..usual, capacity: 2, overload_timeout }
  expect run(settings, duration_ms: 60_000, gap_ms: 33, work_ms: 100).count(:refused) == refused
}

test "an overload timeout above target, interval and gap together keeps the overload showing" {
  gap_ms = each(1..=120)
  overload_timeout = usual.target + usual.interval + gap_ms * 1ms + 1us
  settings = Settings { ..usual, capacity: each(1, 2, 4, 1000), overload_timeout }
  seen = run(settings, duration_ms: 1000, gap_ms, work_ms: none)

  // That's every push after target and interval have passed.
  expect seen.overloaded_pushes == 999 / gap_ms - 105 / gap_ms
}
