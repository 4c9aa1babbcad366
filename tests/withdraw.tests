// Receipts and withdrawals.
import shedqueue { Reason, Receipt, Settings, ShedQueue }
import ./helpers { accept, at, drop, queue_of, usual }

test "a refused item gets no receipt, but one that displaces another does" {
  var queue = ShedQueue<Text>.new(Settings { ..usual, capacity: 1, overload_timeout: 400ms })
  a = accept(edit queue, "A", 0ms)
  expect queue.push_with_receipt("B", at(1ms)) == (none, [drop("B", :refused)])

  (c, drops) = queue.push_with_receipt("C", at(110ms))
  expect drops == [drop("A", :displaced)] and not queue.is_waiting(a)
  expect c is some(receipt) and queue.is_waiting(receipt)
}

test "a stale item is waiting until a call notices it" {
  var queue = ShedQueue<Text>.new(usual)
  a = accept(edit queue, "A", 0ms)
  expect queue.expire(at(105ms)) == [] and queue.is_waiting(a)
  expect queue.expire(at(500ms)) == [drop("A", :expired)] and not queue.is_waiting(a)
}

test "receipts for equal items differ, and can be kept as keys" {
  var queue = ShedQueue<Text>.new(usual), receipts = Set<Receipt>()
  for _ in 0..3 {
    for _ in 0..2 { receipts.add(accept(edit queue, "x", 0ms)) }
    expect queue.pop(at(0ms)) == ("x", []) and queue.drain() == [drop("x", :drained)]
  }

  expect receipts.size == 6 and not receipts.any(receipt => queue.is_waiting(receipt))
}

test "a withdrawal frees a place at once, and the other items keep their order" {
  var queue = ShedQueue<Text>.new(usual)
  a = accept(edit queue, "A", 0ms)
  b = accept(edit queue, "B", 1ms)
  c = accept(edit queue, "C", 2ms)
  d = accept(edit queue, "D", 2ms)
  expect queue.push_with_receipt("E", at(2ms)) == (none, [drop("E", :refused)])

  expect queue.withdraw(b, at(3ms)) == [drop("B", :withdrawn)]
  expect queue.size() == 3 and queue.oldest_wait() == 3ms
  expect [a, b, c, d].map(receipt => queue.is_waiting(receipt)) == [true, false, true, true]

  expect queue.push("F", at(3ms)) == []
  for item in ["A", "C", "D", "F"] { expect queue.pop(at(4ms)) == (item, []) }
}

test "closing after a withdrawal from the middle hands back the rest in arrival order" {
  var queue = queue_of<Text>([("A", 0ms), ("B", 100ms)])
  c = accept(edit queue, "C", 101ms)
  _ = accept(edit queue, "D", 102ms)
  expect queue.withdraw(c, at(106ms)) == [drop("A", :shed), drop("C", :withdrawn)]
  _ = accept(edit queue, "E", 107ms)
  expect queue.close() == [drop("B", :drained), drop("D", :drained), drop("E", :drained)]
}

test "an old receipt never withdraws an equal item, even after a drain" {
  var queue = ShedQueue<Text>.new(usual)
  first = accept(edit queue, "x", 0ms)
  second = accept(edit queue, "x", 0ms)
  expect queue.withdraw(second, at(0ms)) == [drop("x", :withdrawn)]

  third = accept(edit queue, "x", 0ms)
  expect queue.withdraw(second, at(0ms)) == [] and queue.size() == 2
  expect queue.pop(at(0ms)) == ("x", []) and not queue.is_waiting(first) and queue.is_waiting(third)
  expect queue.withdraw(first, at(0ms)) == []
  expect queue.drain() == [drop("x", :drained)]

  fourth = accept(edit queue, "x", 0ms)
  for receipt in [first, second, third] { expect queue.withdraw(receipt, at(0ms)) == [] }
  expect queue.is_waiting(fourth)
}

test "a receipt withdraws only its own item when the same time comes again" {
  var queue = ShedQueue<Text>.new(usual)
  a = accept(edit queue, "A", 10ms)
  expect queue.pop(at(20ms)) == ("A", [])
  b = accept(edit queue, "B", 10ms)
  expect queue.withdraw(a, at(11ms)) == [] and queue.oldest_wait() == 1ms

  expect queue.drain() == [drop("B", :drained)]
  c = accept(edit queue, "C", 10ms)
  for receipt in [a, b] { expect queue.withdraw(receipt, at(11ms)) == [] }
  expect queue.withdraw(c, at(12ms)) == [drop("C", :withdrawn)]
}

test "an item that's stale when it's withdrawn comes back as expired or shed" {
  (elapsed, reason) = each((500ms, Reason.expired), (106ms, Reason.shed))
  var queue = ShedQueue<Text>.new(usual)
  a = accept(edit queue, "A", 0ms)
  expect queue.withdraw(a, at(elapsed)) == [drop("A", reason)]
}

// A queue that was given A at 0ms, B at `b_arrives` and C at 103ms, and had A withdrawn at 104ms.
fn queue_without_oldest(b_arrives: Duration) -> ShedQueue<Text> {
  var queue = ShedQueue<Text>.new(usual)
  a = accept(edit queue, "A", 0ms)
  _ = accept(edit queue, "B", b_arrives)
  _ = accept(edit queue, "C", 103ms)
  expect queue.withdraw(a, at(104ms)) == [drop("A", :withdrawn)]
  queue
}

test "a withdrawal that brings the oldest wait within the target prevents overload" {
  var queue = queue_without_oldest(103ms)
  expect queue.oldest_wait() == 1ms
  expect queue.pop(at(107ms)) == ("B", []) and not queue.is_overloaded()
}

test "a withdrawal that leaves the oldest wait above the target doesn't prevent overload" {
  var queue = queue_without_oldest(90ms)
  expect queue.oldest_wait() == 14ms
  expect queue.pop(at(107ms)) == ("C", []) and queue.is_overloaded()
}

test "a withdrawal can detect overload, and ends it only by emptying the queue" {
  var queue = ShedQueue<Text>.new(usual)
  _ = accept(edit queue, "A", 0ms)
  b = accept(edit queue, "B", 100ms)
  c = accept(edit queue, "C", 101ms)
  d = accept(edit queue, "D", 102ms)
  expect queue.withdraw(d, at(106ms)) == [drop("A", :shed), drop("D", :withdrawn)]
  expect queue.is_overloaded() and queue.pop(at(107ms)) == ("C", [])

  e = accept(edit queue, "E", 108ms)
  expect queue.withdraw(c, at(108ms)) == [] and queue.size() == 2
  expect queue.withdraw(b, at(109ms)) == [drop("B", :withdrawn)]
  expect queue.oldest_wait() == 1ms and queue.is_overloaded()
  expect queue.withdraw(e, at(109ms)) == [drop("E", :withdrawn)] and not queue.is_overloaded()

  for item in ["F", "G"] { _ = accept(edit queue, item, 110ms) }
  expect queue.pop(at(111ms)) == ("F", [])
}

test "a closed queue's receipt finds nothing in the queue that replaces it" {
  var closed = ShedQueue<Text>.new(usual)
  alice = accept(edit closed, "Alice", 0ms)
  expect closed.close() == [drop("Alice", :drained)]

  var queue = ShedQueue<Text>.new(usual)
  bob = accept(edit queue, "Bob", 1ms)
  expect not queue.is_waiting(alice)
  expect queue.withdraw(alice, at(4ms)) == [] and queue.oldest_wait() == 3ms
  expect queue.withdraw(bob, at(5ms)) == [drop("Bob", :withdrawn)]
}

test "a withdrawal with another queue's receipt still gives the queue the time" {
  var giver = ShedQueue<Text>.new(usual), other = queue_of<Text>([("Bob", 1ms), ("Cy", 100ms)])
  alice = accept(edit giver, "Alice", 0ms)
  expect other.withdraw(alice, at(107ms)) == [drop("Bob", :shed)]
  expect other.is_overloaded() and other.oldest_wait() == 7ms
}

test "a receipt goes by when its item's wait began, and not by the time that the push gave" {
  var giver = queue_of<Text>([("A", 10ms)]), other = queue_of<Text>([("X", 5ms), ("Y", 5ms)])
  b = accept(edit giver, "B", 5ms)
  expect not other.is_waiting(b)
  expect other.withdraw(b, at(6ms)) == []
  expect other.close() == [drop("X", :drained), drop("Y", :drained)]
}

test "if waits began together, another queue may take a receipt for its own, but loses no item" {
  var giver = ShedQueue<Text>.new(usual), other = ShedQueue<Text>.new(usual)
  receipts = ["A", "B", "C", "D"].map(item => accept(edit giver, item, 0ms))
  for receipt in receipts { expect other.withdraw(receipt, at(0ms)) == [] }

  for item in ["X", "Y"] { expect other.push(item, at(0ms)) == [] }
  expect other.pop(at(0ms)) == ("X", []) and other.push("Z", at(0ms)) == []
  drops = receipts.flat_map(receipt => other.withdraw(receipt, at(0ms)))
  expect drops == [drop("Y", :withdrawn)] and other.close() == [drop("Z", :drained)]
  expect giver.size() == 4
}
