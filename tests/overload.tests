// When overload starts and ends, and what the queue does meanwhile.
import shedqueue { Settings, ShedQueue }
import ./helpers { at, drop, queue_of, usual, with_capacity }

test "overload starts once the wait has been above the target for a whole interval" {
  var queue = queue_of([(1, 0ms)])
  expect queue.push(2, at(100ms)) == []
  _ = queue.expire(at(105ms))
  expect not queue.is_overloaded()
  _ = queue.expire(at(105ms + 1us))
  expect queue.is_overloaded()
}

test "a backlog that's being served too slowly is overload" {
  // No item waits for more than 20ms, but the oldest has always waited for at least 10ms.
  var queue = queue_of([(0, 0ms)])
  expect queue.push(1, at(10ms)) == []
  for n in 2..=10 {
    expect queue.pop(at(n * 10ms)) == (n - 2, []) and queue.push(n, at(n * 10ms)) == []
    expect not queue.is_overloaded()
  }

  _ = queue.expire(at(106ms))
  expect queue.is_overloaded()
}

test "a queue that's never empty isn't overloaded if its wait keeps falling to the target" {
  var queue = queue_of([(0, 0ms)])
  for n in 1..100 {
    expect queue.push(n, at(n * 90ms)) == []
    expect queue.pop(at(n * 90ms + 5ms)) == (n - 1, []) and not queue.is_overloaded()
  }
}

test "an instant of being empty starts the interval again" {
  var queue = queue_of([(1, 0ms)])
  expect queue.pop(at(100ms)) == (1, []) and queue.push(2, at(100ms)) == []
  expect queue.push(3, at(205ms)) == [] and not queue.is_overloaded()
}

test "a long idle time isn't overload" {
  var queue = queue_of([(1, 0ms)])
  expect queue.pop(at(50ms)) == (1, [])
  expect queue.push(2, at(24h)) == [] and queue.push(3, at(24h)) == []
  expect queue.pop(at(24h + 50ms)) == (2, []) and not queue.is_overloaded()
}

test "a stale item counts toward overload until a call notices it" {
  has_timer = each(false, true)
  var queue = queue_of([(1, 0ms)], Settings { ..usual, capacity: 3, timeout: 100ms })
  for item in [2, 3] { expect queue.push(item, at(99ms)) == [] }
  if has_timer {
    expect queue.expire(at(100ms)) == [drop(1, :expired)]
    expect queue.pop(at(106ms)) == (2, []) and not queue.is_overloaded()
  } else {
    expect queue.pop(at(106ms)) == (3, [drop(1, :expired)]) and queue.is_overloaded()
  }
}

test "a busy queue is never overloaded if its items expire within the target" {
  var queue = ShedQueue<Int>.new(Settings { ..usual, capacity: 1000, target: usual.timeout })
  for n in 0..2000 {
    _ = queue.push(n, at(n * 1ms))
    expect not queue.is_overloaded()
  }

  expect queue.oldest_wait() == 499ms
}

// A queue with room for three that shed item 1 at 110ms, and holds 2 and 3, which arrived at 100ms.
fn overloaded_queue() -> ShedQueue<Int> {
  var queue = queue_of([(1, 0ms)], with_capacity(3))
  expect queue.push(2, at(100ms)) == [] and queue.push(3, at(100ms)) == []
  expect queue.expire(at(110ms)) == [drop(1, :shed)] and queue.is_overloaded()
  queue
}

test "overload serves the newest first, until the queue is empty" {
  var queue = overloaded_queue()
  expect queue.push(4, at(111ms)) == []
  for item in [4, 3, 2] {
    expect queue.is_overloaded() and queue.pop(at(112ms)) == (item, [])
  }

  expect not queue.is_overloaded()

  // Arrival order and the long timeout are back.
  expect queue.push(5, at(112ms)) == [] and queue.push(6, at(112ms)) == []
  expect queue.pop(at(200ms)) == (5, [])
}

test "overload sheds an item at the instant that the shorter timeout ends" {
  var queue = overloaded_queue()
  expect queue.pop(at(120ms - 1us)) == (3, [])
  expect queue.pop(at(120ms)) == (none, [drop(2, :shed)]) and not queue.is_overloaded()
}

test "if the two timeouts are equal, an item expires under overload and isn't shed" {
  settings = Settings { ..usual, overload_timeout: 500ms }
  var queue = queue_of<Text>([("A", 0ms), ("B", 100ms), ("C", 101ms)], settings)
  expect queue.pop(at(106ms)) == ("C", []) and queue.is_overloaded()
  expect queue.expire(at(499ms)) == []
  expect queue.expire(at(500ms)) == [drop("A", :expired)]
  expect queue.is_overloaded() and queue.oldest_wait() == 400ms
}

test "overload lasts while the remaining items are within the target" {
  var queue = overloaded_queue()
  expect queue.push(4, at(119ms)) == []
  expect queue.push(5, at(120ms)) == [drop(2, :shed), drop(3, :shed)]
  expect queue.pop(at(121ms)) == (5, []) and queue.is_overloaded()
}

test "a full, overloaded queue gives the oldest item's place to the newcomer" {
  var queue = overloaded_queue()
  expect queue.push(4, at(111ms)) == [] and queue.push(5, at(111ms)) == [drop(2, :displaced)]
  expect queue.pop(at(111ms)) == (5, [])
}

test "displacing the only item doesn't end overload" {
  var queue = queue_of([(1, 0ms)], Settings { ..usual, capacity: 1, overload_timeout: 400ms })
  expect queue.push(2, at(110ms)) == [drop(1, :displaced)] and queue.is_overloaded()
  expect queue.push(3, at(111ms)) == [drop(2, :displaced)] and queue.is_overloaded()
  expect queue.pop(at(111ms)) == (3, []) and not queue.is_overloaded()
}

test "one call can find overload, shed the whole backlog and recover" {
  var queue = queue_of([(1, 0ms)])
  expect queue.push(2, at(100ms)) == []
  expect queue.push(3, at(500ms)) == [drop(1, :expired), drop(2, :shed)]
  expect not queue.is_overloaded() and queue.size() == 1
}

test "draining ends overload" {
  var queue = overloaded_queue()
  expect queue.drain() == [drop(2, :drained), drop(3, :drained)] and not queue.is_overloaded()
}
