// Receipts and withdrawals, as a user of the package sees them.
import shedqueue { Drop, Reason, Receipt, Settings, ShedQueue }

const usual = Settings {
  capacity: 4,
  target: 5ms,
  interval: 100ms,
  timeout: 500ms,
  overload_timeout: 20ms,
}

fn at(ms: Int) -> MonotonicTime { MonotonicTime.distant_past() + 1h + ms * 1ms }

fn drop(item: Str, reason: Reason) -> Drop<Text> { Drop { item, reason } }

// Expects a push to be accepted with no drops, and returns its receipt.
fn accept(edit queue: ShedQueue<Text>, item: Str, ms: Int) -> Receipt {
  (receipt, drops) = queue.push_with_receipt(item, at(ms))
  expect drops == []
  receipt else panic("an item that isn't refused gets a receipt")
}

test "a refused item gets no receipt, but one that displaces another does" {
  var queue = ShedQueue<Text>.new(Settings { ..usual, capacity: 1, overload_timeout: 400ms })
  a = accept(edit queue, "A", 0)
  expect queue.push_with_receipt("B", at(1)) == (none, [drop("B", :refused)])

  (c, drops) = queue.push_with_receipt("C", at(110))
  expect drops == [drop("A", :displaced)] and not queue.is_waiting(a)
  expect c is some(receipt) and queue.is_waiting(receipt)
}

test "an overdue item is waiting until a call notices it" {
  var queue = ShedQueue<Text>.new(usual)
  a = accept(edit queue, "A", 0)
  expect queue.expire(at(105)) == [] and queue.is_waiting(a)
  expect queue.expire(at(500)) == [drop("A", :expired)] and not queue.is_waiting(a)
}

test "receipts for equal items differ, and can be kept as keys" {
  var queue = ShedQueue<Text>.new(usual), receipts = Set<Receipt>()
  for _ in 0..3 {
    for _ in 0..2 { receipts.add(accept(edit queue, "x", 0)) }
    expect queue.pop(at(0)) == ("x", []) and queue.drain() == [drop("x", :drained)]
  }

  expect receipts.size == 6 and not receipts.any(receipt => queue.is_waiting(receipt))
}
