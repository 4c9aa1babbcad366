// Receipts and withdrawals, as a user of the package sees them.
import shedqueue { Drop, Reason, Receipt, Settings, ShedQueue }

const usual = Settings {
  capacity: 4,
  target: 5ms,
  interval: 100ms,
  timeout: 500ms,
  overload_timeout: 20ms,
}

fn at(ms: Int) -> MonotonicTime { MonotonicTime.distant_past() + 1h + ms * 1ms }

fn drop(item: Str, reason: Reason) -> Drop<Text> { Drop { item, reason } }

// Expects a push to be accepted with no drops, and returns its receipt.
fn accept(edit queue: ShedQueue<Text>, item: Str, ms: Int) -> Receipt {
  (receipt, drops) = queue.push_with_receipt(item, at(ms))
  expect drops == []
  receipt else panic("an item that isn't refused gets a receipt")
}

test "a refused item gets no receipt, but one that displaces another does" {
  var queue = ShedQueue<Text>.new(Settings { ..usual, capacity: 1, overload_timeout: 400ms })
  a = accept(edit queue, "A", 0)
  expect queue.push_with_receipt("B", at(1)) == (none, [drop("B", :refused)])

  (c, drops) = queue.push_with_receipt("C", at(110))
  expect drops == [drop("A", :displaced)] and not queue.is_waiting(a)
  expect c is some(receipt) and queue.is_waiting(receipt)
}

test "an overdue item is waiting until a call notices it" {
  var queue = ShedQueue<Text>.new(usual)
  a = accept(edit queue, "A", 0)
  expect queue.expire(at(105)) == [] and queue.is_waiting(a)
  expect queue.expire(at(500)) == [drop("A", :expired)] and not queue.is_waiting(a)
}

test "receipts for equal items differ, and can be kept as keys" {
  var queue = ShedQueue<Text>.new(usual), receipts = Set<Receipt>()
  for _ in 0..3 {
    for _ in 0..2 { receipts.add(accept(edit queue, "x", 0)) }
    expect queue.pop(at(0)) == ("x", []) and queue.drain() == [drop("x", :drained)]
  }

  expect receipts.size == 6 and not receipts.any(receipt => queue.is_waiting(receipt))
}

test "a withdrawal frees a place at once, and the other items keep their order" {
  var queue = ShedQueue<Text>.new(usual)
  a = accept(edit queue, "A", 0)
  b = accept(edit queue, "B", 1)
  c = accept(edit queue, "C", 2)
  d = accept(edit queue, "D", 2)
  expect queue.push_with_receipt("E", at(2)) == (none, [drop("E", :refused)])

  expect queue.withdraw(b, at(3)) == [drop("B", :withdrawn)]
  expect queue.size() == 3 and queue.oldest_wait() == 3ms
  expect [a, b, c, d].map(receipt => queue.is_waiting(receipt)) == [true, false, true, true]

  expect queue.push("F", at(3)) == []
  for item in ["A", "C", "D", "F"] { expect queue.pop(at(4)) == (item, []) }
}

test "an old receipt never withdraws an equal item, even after a drain" {
  var queue = ShedQueue<Text>.new(usual)
  first = accept(edit queue, "x", 0)
  second = accept(edit queue, "x", 0)
  expect queue.withdraw(second, at(0)) == [drop("x", :withdrawn)]

  third = accept(edit queue, "x", 0)
  expect queue.withdraw(second, at(0)) == [] and queue.size() == 2
  expect queue.pop(at(0)) == ("x", []) and not queue.is_waiting(first) and queue.is_waiting(third)
  expect queue.withdraw(first, at(0)) == []
  expect queue.drain() == [drop("x", :drained)]

  fourth = accept(edit queue, "x", 0)
  for receipt in [first, second, third] { expect queue.withdraw(receipt, at(0)) == [] }
  expect queue.is_waiting(fourth)
}

test "an item that's withdrawn too late comes back as expired or shed" {
  (ms, reason) = each((500, Reason.expired), (106, Reason.shed))
  var queue = ShedQueue<Text>.new(usual)
  a = accept(edit queue, "A", 0)
  expect queue.withdraw(a, at(ms)) == [drop("A", reason)]
}

// A queue that was given A at 0, B at `b_arrives` and C at 103, and then had A withdrawn at 104.
fn queue_without_oldest(b_arrives: Int) -> ShedQueue<Text> {
  var queue = ShedQueue<Text>.new(usual)
  a = accept(edit queue, "A", 0)
  _ = accept(edit queue, "B", b_arrives)
  _ = accept(edit queue, "C", 103)
  expect queue.withdraw(a, at(104)) == [drop("A", :withdrawn)]
  queue
}

test "a withdrawal that brings the oldest wait within the target prevents overload" {
  var queue = queue_without_oldest(103)
  expect queue.oldest_wait() == 1ms
  expect queue.pop(at(107)) == ("B", []) and not queue.is_overloaded()
}

test "one that leaves it above the target doesn't" {
  var queue = queue_without_oldest(90)
  expect queue.oldest_wait() == 14ms
  expect queue.pop(at(107)) == ("C", []) and queue.is_overloaded()
}

test "a withdrawal can detect overload, and ends it only by emptying the queue" {
  var queue = ShedQueue<Text>.new(usual)
  _ = accept(edit queue, "A", 0)
  b = accept(edit queue, "B", 100)
  c = accept(edit queue, "C", 101)
  d = accept(edit queue, "D", 102)
  expect queue.withdraw(d, at(106)) == [drop("A", :shed), drop("D", :withdrawn)]
  expect queue.is_overloaded() and queue.pop(at(107)) == ("C", [])

  e = accept(edit queue, "E", 108)
  expect queue.withdraw(c, at(108)) == [] and queue.size() == 2
  expect queue.withdraw(b, at(109)) == [drop("B", :withdrawn)]
  expect queue.oldest_wait() == 1ms and queue.is_overloaded()
  expect queue.withdraw(e, at(109)) == [drop("E", :withdrawn)] and not queue.is_overloaded()

  for item in ["F", "G"] { _ = accept(edit queue, item, 110) }
  expect queue.pop(at(111)) == ("F", [])
}

test "a withdrawal's time that runs backwards is taken to be the latest one" {
  var queue = ShedQueue<Text>.new(usual)
  _ = accept(edit queue, "A", 0)
  b = accept(edit queue, "B", 10)
  expect queue.withdraw(b, at(5)) == [drop("B", :withdrawn)] and queue.oldest_wait() == 10ms
}

test "a closed queue's receipt finds nothing in the queue that replaces it" {
  var closed = ShedQueue<Text>.new(usual)
  alice = accept(edit closed, "Alice", 0)
  expect closed.close() == [drop("Alice", :drained)]

  var queue = ShedQueue<Text>.new(usual)
  bob = accept(edit queue, "Bob", 1)
  expect not queue.is_waiting(alice)
  expect queue.withdraw(alice, at(4)) == [] and queue.oldest_wait() == 3ms
  expect queue.withdraw(bob, at(5)) == [drop("Bob", :withdrawn)]
}

test "if waits began together, another queue may take a receipt for its own, but loses no item" {
  var giver = ShedQueue<Text>.new(usual), other = ShedQueue<Text>.new(usual)
  receipts = ["A", "B", "C", "D"].map(item => accept(edit giver, item, 0))
  for receipt in receipts { expect other.withdraw(receipt, at(0)) == [] }

  for item in ["X", "Y"] { expect other.push(item, at(0)) == [] }
  expect other.pop(at(0)) == ("X", []) and other.push("Z", at(0)) == []
  drops = receipts.flat_map(receipt => other.withdraw(receipt, at(0)))
  expect drops == [drop("Y", :withdrawn)] and other.close() == [drop("Z", :drained)]
  expect giver.size() == 4
}
