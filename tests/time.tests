// Times that run backwards or far ahead, as a user of the package sees them.
import shedqueue { ShedQueue }
import ./helpers { accept, at, drop, usual, with_capacity }

const far_ahead = 1h

test "a time far ahead doesn't keep a later item from expiring" {
  var queue = ShedQueue<Text>.new(usual)
  expect queue.expire(at(far_ahead)) == []
  if each(false, true) { expect queue.drain() == [] }
  _ = accept(edit queue, "A", 0ms)
  expect queue.pop(at(60_000ms)) == (none, [drop("A", :expired)])
}

test "an item that's pushed to an empty queue waits from its own time, even an earlier one" {
  var queue = ShedQueue<Text>.new(usual)
  expect queue.pop(at(400ms)) == (none, [])
  _ = accept(edit queue, "F", 0ms)
  expect queue.pop(at(505ms)) == (none, [drop("F", :expired)])
}

test "overload is still found after a time far ahead" {
  var queue = ShedQueue<Text>.new(usual)
  _ = accept(edit queue, "A", 0ms)
  expect queue.pop(at(60_000ms)) == (none, [drop("A", :expired)])
  for (item, elapsed) in [("B", 10ms), ("C", 110ms), ("D", 112ms)] {
    _ = accept(edit queue, item, elapsed)
  }

  expect not queue.is_overloaded()
  expect queue.pop(at(116ms)) == ("D", [drop("B", :shed)])
  expect queue.is_overloaded() and queue.oldest_wait() == 6ms
}

test "while items are waiting, an earlier time counts as the queue's current one" {
  var queue = ShedQueue<Text>.new(usual)
  _ = accept(edit queue, "A", 10ms)
  _ = accept(edit queue, "B", 5ms)
  expect queue.pop(at(12ms)) == ("A", []) and queue.oldest_wait() == 2ms
}

test "draining cures a push that was far ahead" {
  var queue = ShedQueue<Text>.new(usual)
  _ = accept(edit queue, "A", far_ahead)
  _ = accept(edit queue, "B", 0ms)
  expect queue.drain() == [drop("A", :drained), drop("B", :drained)]
  _ = accept(edit queue, "C", 700ms)
  expect queue.expire(at(703ms)) == [] and queue.oldest_wait() == 3ms
  expect queue.pop(at(1200ms)) == (none, [drop("C", :expired)])
}

test "a receipt withdraws only its own item when the same time comes again" {
  var queue = ShedQueue<Text>.new(usual)
  a = accept(edit queue, "A", 10ms)
  expect queue.pop(at(20ms)) == ("A", [])
  b = accept(edit queue, "B", 10ms)
  expect queue.withdraw(a, at(11ms)) == [] and queue.oldest_wait() == 1ms

  expect queue.drain() == [drop("B", :drained)]
  c = accept(edit queue, "C", 10ms)
  for receipt in [a, b] { expect queue.withdraw(receipt, at(11ms)) == [] }
  expect queue.withdraw(c, at(12ms)) == [drop("C", :withdrawn)]
}

test "one pop that's far ahead makes no answer late in a standing overload" {
  var queue = ShedQueue<Int>.new(with_capacity(2000)), waits = List<Int>()
  for ms in 0..6000 {
    if ms == 1000 { expect queue.pop(at(far_ahead)).0 is none }
    for _ in 0..2 { _ = queue.push(ms, at(ms * 1ms)) }
    if queue.pop(at(ms * 1ms)).0 is some(pushed) { waits.push(ms - pushed) }
  }

  expect waits.size == 6000 and waits.count(wait => wait >= 500) == 0 and queue.is_overloaded()
}
