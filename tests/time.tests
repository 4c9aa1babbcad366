// Times that run backwards or far ahead, as a user of the package sees them.
import shedqueue { Drop, Reason, Receipt, Settings, ShedQueue }

const usual = Settings {
  capacity: 4,
  target: 5ms,
  interval: 100ms,
  timeout: 500ms,
  overload_timeout: 20ms,
}

const far_ahead = 3_600_000

fn at(ms: Int) -> MonotonicTime { MonotonicTime.distant_past() + 1h + ms * 1ms }

fn drop(item: Str, reason: Reason) -> Drop<Text> { Drop { item, reason } }

// Expects a push to be accepted with no drops, and returns its receipt.
fn accept(edit queue: ShedQueue<Text>, item: Str, ms: Int) -> Receipt {
  (receipt, drops) = queue.push_with_receipt(item, at(ms))
  expect drops == []
  receipt else panic("an item that isn't refused gets a receipt")
}

test "a time far ahead doesn't keep a later item from expiring" {
  var queue = ShedQueue<Text>.new(usual)
  expect queue.expire(at(far_ahead)) == []
  if each(false, true) { expect queue.drain() == [] }
  _ = accept(edit queue, "A", 0)
  expect queue.pop(at(60_000)) == (none, [drop("A", :expired)])
}

test "an item that's pushed to an empty queue waits from its own time, even an earlier one" {
  var queue = ShedQueue<Text>.new(usual)
  expect queue.pop(at(400)) == (none, [])
  _ = accept(edit queue, "F", 0)
  expect queue.pop(at(505)) == (none, [drop("F", :expired)])
}

test "overload is still found after a time far ahead" {
  var queue = ShedQueue<Text>.new(usual)
  _ = accept(edit queue, "A", 0)
  expect queue.pop(at(60_000)) == (none, [drop("A", :expired)])
  for (item, ms) in [("B", 10), ("C", 110), ("D", 112)] { _ = accept(edit queue, item, ms) }
  expect not queue.is_overloaded()
  expect queue.pop(at(116)) == ("D", [drop("B", :shed)])
  expect queue.is_overloaded() and queue.oldest_wait() == 6ms
}

test "while items are waiting, an earlier time counts as the queue's current one" {
  var queue = ShedQueue<Text>.new(usual)
  _ = accept(edit queue, "A", 10)
  _ = accept(edit queue, "B", 5)
  expect queue.pop(at(12)) == ("A", []) and queue.oldest_wait() == 2ms
}

test "draining cures a push that was far ahead" {
  var queue = ShedQueue<Text>.new(usual)
  _ = accept(edit queue, "A", far_ahead)
  _ = accept(edit queue, "B", 0)
  expect queue.drain() == [drop("A", :drained), drop("B", :drained)]
  _ = accept(edit queue, "C", 700)
  expect queue.expire(at(703)) == [] and queue.oldest_wait() == 3ms
  expect queue.pop(at(1200)) == (none, [drop("C", :expired)])
}

test "a receipt withdraws only its own item when the same time comes again" {
  var queue = ShedQueue<Text>.new(usual)
  a = accept(edit queue, "A", 10)
  expect queue.pop(at(20)) == ("A", [])
  b = accept(edit queue, "B", 10)
  expect queue.withdraw(a, at(11)) == [] and queue.oldest_wait() == 1ms

  expect queue.drain() == [drop("B", :drained)]
  c = accept(edit queue, "C", 10)
  for receipt in [a, b] { expect queue.withdraw(receipt, at(11)) == [] }
  expect queue.withdraw(c, at(12)) == [drop("C", :withdrawn)]
}

test "one pop that's far ahead makes no answer late in a standing overload" {
  var queue = ShedQueue<Int>.new(Settings { ..usual, capacity: 2000 }), waits = List<Int>()
  for ms in 0..6000 {
    if ms == 1000 { expect queue.pop(at(far_ahead)).0 is none }
    for _ in 0..2 { _ = queue.push(ms, at(ms)) }
    if queue.pop(at(ms)).0 is some(pushed) { waits.push(ms - pushed) }
  }

  expect waits.size == 6000 and waits.count(wait => wait >= 500) == 0 and queue.is_overloaded()
}
