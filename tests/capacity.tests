// Changes of capacity.
import shedqueue { ShedQueue }
import ./helpers { accept, at, drop, queue_of, with_capacity }

fn expect_refusal(edit queue: ShedQueue<Text>, item: Str, elapsed: Duration) {
  expect queue.push_with_receipt(item, at(elapsed)) == (none, [drop(item, :refused)])
}

test "a higher capacity makes room at once, and the items keep their order and waits" {
  var queue = queue_of<Text>([("A", 0ms), ("B", 1ms)], with_capacity(2))
  expect_refusal(edit queue, "C", 2ms)
  expect queue.set_capacity(3, at(3ms)) == []
  expect queue.settings == with_capacity(3)
  expect queue.size() == 2 and queue.oldest_wait() == 3ms

  _ = accept(edit queue, "D", 4ms)
  expect_refusal(edit queue, "E", 4ms)
  for item in ["A", "B", "D"] { expect queue.pop(at(5ms)) == (item, []) }
}

test "a lower capacity applies at once, and each receipt still stands for its own item" {
  var queue = ShedQueue<Text>.new(with_capacity(2))
  expect queue.set_capacity(4, at(0ms)) == []
  receipts = ["A", "B", "C", "D"].map(item => accept(edit queue, item, 0ms))
  for item in ["A", "B"] { expect queue.pop(at(1ms)) == (item, []) }

  expect queue.set_capacity(2, at(2ms)) == []
  expect_refusal(edit queue, "E", 2ms)
  expect queue.withdraw(receipts[0], at(3ms)) == []
  expect queue.withdraw(receipts[3], at(3ms)) == [drop("D", :withdrawn)]
  _ = accept(edit queue, "F", 3ms)
  for item in ["C", "F"] { expect queue.pop(at(4ms)) == (item, []) }
}

test "a change of capacity doesn't start the interval again, and can detect overload" {
  var queue = queue_of<Text>([("A", 0ms)], with_capacity(2))
  expect queue.set_capacity(3, at(100ms)) == [] and not queue.is_overloaded()
  _ = accept(edit queue, "B", 101ms)
  expect queue.set_capacity(4, at(106ms)) == [drop("A", :shed)]
  expect queue.is_overloaded() and queue.oldest_wait() == 5ms
}

test "more room doesn't end overload" {
  var queue = queue_of<Text>([("A", 0ms), ("B", 100ms)], with_capacity(2))
  expect queue.set_capacity(3, at(106ms)) == [drop("A", :shed)]
  _ = accept(edit queue, "C", 107ms)
  _ = accept(edit queue, "D", 108ms)
  expect queue.push_with_receipt("E", at(109ms)).1 == [drop("B", :displaced)]

  expect queue.set_capacity(4, at(110ms)) == [] and queue.is_overloaded()
  _ = accept(edit queue, "F", 110ms)
  expect queue.size() == 4 and queue.pop(at(111ms)) == ("F", [])
}

test "a capacity below 1 fails, and the queue doesn't note the time" {
  var queue = queue_of<Text>([("A", 0ms)], with_capacity(2))
  for capacity in [0, -1, Int.min_value()] {
    expect queue.set_capacity(capacity, at(600ms)) fails :no_capacity
  }

  expect queue.settings == with_capacity(2) and queue.time == at(0ms)
  _ = accept(edit queue, "B", 1ms)
  expect_refusal(edit queue, "C", 1ms)
  expect queue.pop(at(1ms)) == ("A", [])
}

test "a change to the same capacity is no error, and treats its time as any call does" {
  var queue = queue_of<Text>([("A", 0ms), ("B", 10ms)], with_capacity(2))
  expect queue.set_capacity(2, at(5ms)) == [] and queue.oldest_wait() == 10ms
  expect queue.set_capacity(2, at(500ms)) == [drop("A", :expired), drop("B", :shed)]
  expect queue.size() == 0
}

test "a capacity that's too low displaces the oldest items, and their receipts are spent" {
  var queue = ShedQueue<Text>.new(with_capacity(4))
  receipts = ["A", "B", "C", "D"].map(item => accept(edit queue, item, 0ms))
  expect queue.set_capacity(2, at(1ms)) == [drop("A", :displaced), drop("B", :displaced)]
  expect queue.size() == 2 and queue.oldest_wait() == 1ms and not queue.is_overloaded()
  expect receipts.map(receipt => queue.is_waiting(receipt)) == [false, false, true, true]
  expect_refusal(edit queue, "E", 1ms)

  expect queue.set_capacity(4, at(2ms)) == []
  for item in ["F", "G"] { _ = accept(edit queue, item, 2ms) }
  for receipt in receipts[..2] { expect queue.withdraw(receipt, at(2ms)) == [] }
  for item in ["C", "D", "F", "G"] { expect queue.pop(at(3ms)) == (item, []) }
}

test "a lower capacity drops stale items before it displaces any, and doesn't end overload" {
  var queue =
    queue_of<Text>([("A", 0ms), ("B", 100ms), ("C", 104ms), ("D", 105ms)], with_capacity(4))
  expect queue.set_capacity(2, at(106ms)) == [drop("A", :shed), drop("B", :displaced)]
  expect queue.set_capacity(1, at(106ms)) == [drop("C", :displaced)]
  expect queue.is_overloaded() and queue.oldest_wait() == 1ms
}

test "displacing only starts the interval again if it brings the oldest wait within the target" {
  (b_arrives, next) = each((99ms, "B"), (98ms, "C"))
  var queue = queue_of<Text>([("A", 0ms), ("B", b_arrives), ("C", 103ms)], with_capacity(3))
  expect queue.set_capacity(2, at(104ms)) == [drop("A", :displaced)] and not queue.is_overloaded()
  expect queue.pop(at(106ms)) == (next, []) and queue.is_overloaded() == (next == "C")
}
