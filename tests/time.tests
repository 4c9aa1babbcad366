// Times that run backwards or far ahead.
import shedqueue { Settings, ShedQueue }
import ./helpers { accept, at, drop, queue_of, usual, with_capacity }

const far_ahead = 1h

test "an item that's pushed behind another with an earlier time still gets its whole timeout" {
  var queue = ShedQueue<Int>.new(Settings { ..usual, timeout: 50ms })
  expect queue.push(1, at(100ms)) == [] and queue.push(2, at(0ms)) == []
  expect queue.pop(at(20ms)) == (1, []) and queue.time == at(100ms)
  expect queue.expire(at(149ms)) == []
  expect queue.expire(at(150ms)) == [drop(2, :expired)]
}

test "oldest_wait counts from the queue's time for an item that was pushed with an earlier one" {
  var queue = ShedQueue<Text>.new(usual)
  _ = accept(edit queue, "A", 10ms)
  _ = accept(edit queue, "B", 5ms)
  expect queue.pop(at(12ms)) == ("A", []) and queue.oldest_wait() == 2ms
}

test "a withdrawal with an earlier time doesn't set back the waits of the other items" {
  var queue = ShedQueue<Text>.new(usual)
  _ = accept(edit queue, "A", 0ms)
  b = accept(edit queue, "B", 10ms)
  expect queue.withdraw(b, at(5ms)) == [drop("B", :withdrawn)] and queue.oldest_wait() == 10ms
}

test "an item that displaces the only one waits from the queue's time, and not an earlier one" {
  var queue =
    queue_of<Text>([("A", 0ms)], Settings { ..usual, capacity: 1, overload_timeout: 400ms })
  expect queue.push_with_receipt("B", at(110ms)).1 == [drop("A", :displaced)]
  expect queue.push_with_receipt("C", at(50ms)).1 == [drop("B", :displaced)]
  expect queue.expire(at(509ms)) == [] and queue.oldest_wait() == 399ms
  expect queue.expire(at(510ms)) == [drop("C", :shed)] and not queue.is_overloaded()
}

test "an item that's pushed to an empty queue waits from its own time, even an earlier one" {
  var queue = ShedQueue<Text>.new(usual)
  expect queue.pop(at(400ms)) == (none, [])
  _ = accept(edit queue, "F", 0ms)
  expect queue.pop(at(505ms)) == (none, [drop("F", :expired)])
}

test "an empty queue takes an earlier time from a change of capacity, unless that fails" {
  var queue = ShedQueue<Text>.new(usual)
  expect queue.pop(at(50ms)) == (none, [])
  expect queue.set_capacity(0, at(10ms)) fails :no_capacity
  expect queue.time == at(50ms)
  expect queue.set_capacity(2, at(10ms)) == [] and queue.time == at(10ms)
}

test "a time far ahead doesn't keep a later item from expiring" {
  var queue = ShedQueue<Text>.new(usual)
  expect queue.expire(at(far_ahead)) == []
  if each(false, true) { expect queue.drain() == [] }
  _ = accept(edit queue, "A", 0ms)
  expect queue.pop(at(60_000ms)) == (none, [drop("A", :expired)])
}

test "overload is still found after a time far ahead" {
  var queue = ShedQueue<Text>.new(usual)
  _ = accept(edit queue, "A", 0ms)
  expect queue.pop(at(60_000ms)) == (none, [drop("A", :expired)])
  for (item, elapsed) in [("B", 10ms), ("C", 110ms), ("D", 112ms)] {
    _ = accept(edit queue, item, elapsed)
  }

  expect not queue.is_overloaded()
  expect queue.pop(at(116ms)) == ("D", [drop("B", :shed)])
  expect queue.is_overloaded() and queue.oldest_wait() == 6ms
}

test "after a push far in the future, nothing ages until the clock catches up" {
  var queue = queue_of([(1, 0ms)])
  expect queue.push(2, at(24h)) == [drop(1, :expired)] and queue.push(3, at(1ms)) == []
  expect queue.pop(at(1h)) == (2, []) and queue.oldest_wait() == 0s
  expect queue.pop(at(24h + 500ms)) == (none, [drop(3, :expired)])
}

test "behind a push that's far ahead, old items are delivered and overload is missed" {
  var queue = ShedQueue<Int>.new(usual)
  expect queue.push(1, at(24h)) == []
  for item in [2, 3] { expect queue.push(item, at(0ms)) == [] }
  for item in [1, 2, 3] {
    expect queue.pop(at(1h)) == (item, []) and not queue.is_overloaded()
  }

  expect queue.push(4, at(1h)) == [] and queue.pop(at(2h)) == (none, [drop(4, :expired)])
}

test "draining cures a push that was far ahead" {
  var queue = ShedQueue<Text>.new(usual)
  _ = accept(edit queue, "A", far_ahead)
  _ = accept(edit queue, "B", 0ms)
  expect queue.drain() == [drop("A", :drained), drop("B", :drained)]
  _ = accept(edit queue, "C", 700ms)
  expect queue.expire(at(703ms)) == [] and queue.oldest_wait() == 3ms
  expect queue.pop(at(1200ms)) == (none, [drop("C", :expired)])
}

test "one pop that's far ahead makes no answer late in a standing overload" {
  var queue = ShedQueue<Int>.new(with_capacity(2000)), waits = List<Int>()
  for ms in 0..6000 {
    if ms == 1000 { expect queue.pop(at(far_ahead)).0 is none }
    for _ in 0..2 { _ = queue.push(ms, at(ms * 1ms)) }
    if queue.pop(at(ms * 1ms)).0 is some(pushed) { waits.push(ms - pushed) }
  }

  expect waits.size == 6000 and waits.count(wait => wait >= 500) == 0 and queue.is_overloaded()
}

test "times may be as far apart as their type allows" {
  var queue = ShedQueue<Int>.new(usual)
  expect queue.push(1, MonotonicTime.distant_past()) == []
  expect queue.push(2, MonotonicTime.distant_future()) == [drop(1, :expired)]
  expect queue.pop(MonotonicTime.distant_future()) == (2, [])
}
