// Changes of capacity, as a user of the package sees them.
import shedqueue { Drop, Reason, Receipt, Settings, ShedQueue }

const usual = Settings {
  capacity: 2,
  target: 5ms,
  interval: 100ms,
  timeout: 500ms,
  overload_timeout: 20ms,
}

fn at(ms: Int) -> MonotonicTime { MonotonicTime.distant_past() + 1h + ms * 1ms }

fn drop(item: Str, reason: Reason) -> Drop<Text> { Drop { item, reason } }

// Expects a push to be accepted with no drops, and returns its receipt.
fn accept(edit queue: ShedQueue<Text>, item: Str, ms: Int) -> Receipt {
  (receipt, drops) = queue.push_with_receipt(item, at(ms))
  expect drops == []
  receipt else panic("an item that isn't refused gets a receipt")
}

fn expect_refusal(edit queue: ShedQueue<Text>, item: Str, ms: Int) {
  expect queue.push_with_receipt(item, at(ms)) == (none, [drop(item, :refused)])
}

// A queue that was given each of these items at its time.
fn queue_of(arrivals: [(Str, Int)], capacity: Int = usual.capacity) -> ShedQueue<Text> {
  var queue = ShedQueue<Text>.new(Settings { ..usual, capacity })
  for (item, ms) in arrivals { _ = accept(edit queue, item, ms) }
  queue
}

test "a higher capacity makes room at once, and the items keep their order and waits" {
  var queue = queue_of([("A", 0), ("B", 1)])
  expect_refusal(edit queue, "C", 2)
  expect queue.set_capacity(3, at(3)) == []
  expect queue.settings == Settings { ..usual, capacity: 3 }
  expect queue.size() == 2 and queue.oldest_wait() == 3ms

  _ = accept(edit queue, "D", 4)
  expect_refusal(edit queue, "E", 4)
  for item in ["A", "B", "D"] { expect queue.pop(at(5)) == (item, []) }
}

test "a lower capacity applies at once, and each receipt still stands for its own item" {
  var queue = queue_of([])
  expect queue.set_capacity(4, at(0)) == []
  receipts = ["A", "B", "C", "D"].map(item => accept(edit queue, item, 0))
  for item in ["A", "B"] { expect queue.pop(at(1)) == (item, []) }

  expect queue.set_capacity(2, at(2)) == []
  expect_refusal(edit queue, "E", 2)
  expect queue.withdraw(receipts[0], at(3)) == []
  expect queue.withdraw(receipts[3], at(3)) == [drop("D", :withdrawn)]
  _ = accept(edit queue, "F", 3)
  for item in ["C", "F"] { expect queue.pop(at(4)) == (item, []) }
}

test "the interval goes on through a change of capacity, and another can detect overload" {
  var queue = queue_of([("A", 0)])
  expect queue.set_capacity(3, at(100)) == [] and not queue.is_overloaded()
  _ = accept(edit queue, "B", 101)
  expect queue.set_capacity(4, at(106)) == [drop("A", :shed)]
  expect queue.is_overloaded() and queue.oldest_wait() == 5ms
}

test "more room doesn't end overload" {
  var queue = queue_of([("A", 0), ("B", 100)])
  expect queue.set_capacity(3, at(106)) == [drop("A", :shed)]
  _ = accept(edit queue, "C", 107)
  _ = accept(edit queue, "D", 108)
  expect queue.push_with_receipt("E", at(109)).1 == [drop("B", :displaced)]

  expect queue.set_capacity(4, at(110)) == [] and queue.is_overloaded()
  _ = accept(edit queue, "F", 110)
  expect queue.size() == 4 and queue.pop(at(111)) == ("F", [])
}

test "a capacity below 1 fails, and the queue doesn't note the time" {
  var queue = queue_of([("A", 0)])
  for capacity in [0, -1, Int.min_value()] {
    expect queue.set_capacity(capacity, at(600)) fails :no_capacity
  }

  expect queue.settings == usual and queue.time == at(0)
  _ = accept(edit queue, "B", 1)
  expect_refusal(edit queue, "C", 1)
  expect queue.pop(at(1)) == ("A", [])
}

test "the same capacity is no error, and the call treats its time as the others do" {
  var queue = queue_of([("A", 0), ("B", 10)])
  expect queue.set_capacity(2, at(5)) == [] and queue.oldest_wait() == 10ms
  expect queue.set_capacity(2, at(500)) == [drop("A", :expired), drop("B", :shed)]
  expect queue.size() == 0
}

test "the oldest items are displaced if there are too many, and their receipts are spent" {
  var queue = queue_of([], capacity: 4)
  receipts = ["A", "B", "C", "D"].map(item => accept(edit queue, item, 0))
  expect queue.set_capacity(2, at(1)) == [drop("A", :displaced), drop("B", :displaced)]
  expect queue.size() == 2 and queue.oldest_wait() == 1ms and not queue.is_overloaded()
  expect receipts.map(receipt => queue.is_waiting(receipt)) == [false, false, true, true]
  expect_refusal(edit queue, "E", 1)

  expect queue.set_capacity(4, at(2)) == []
  for item in ["F", "G"] { _ = accept(edit queue, item, 2) }
  for receipt in receipts[..2] { expect queue.withdraw(receipt, at(2)) == [] }
  for item in ["C", "D", "F", "G"] { expect queue.pop(at(3)) == (item, []) }
}

test "stale items go before any is displaced, and displacing doesn't end overload" {
  var queue = queue_of([("A", 0), ("B", 100), ("C", 104), ("D", 105)], capacity: 4)
  expect queue.set_capacity(2, at(106)) == [drop("A", :shed), drop("B", :displaced)]
  expect queue.set_capacity(1, at(106)) == [drop("C", :displaced)]
  expect queue.is_overloaded() and queue.oldest_wait() == 1ms
}

test "displacing only starts the interval again if it brings the oldest wait within the target" {
  (b_arrives, next) = each((99, "B"), (98, "C"))
  var queue = queue_of([("A", 0), ("B", b_arrives), ("C", 103)], capacity: 3)
  expect queue.set_capacity(2, at(104)) == [drop("A", :displaced)] and not queue.is_overloaded()
  expect queue.pop(at(106)) == (next, []) and queue.is_overloaded() == (next == "C")
}
