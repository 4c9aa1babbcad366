// What the tests in this folder share. A test that depends on other settings gives them itself.
import shedqueue { Drop, Reason, Receipt, Settings, ShedQueue }

pub const usual = Settings {
  capacity: 4,
  target: 5ms,
  interval: 100ms,
  timeout: 500ms,
  overload_timeout: 20ms,
}

pub fn with_capacity(capacity: Int) -> Settings { Settings { ..usual, capacity } }

// A test's clock starts well after the earliest time, which is also that of a new queue.
pub fn at(elapsed: Duration) -> MonotonicTime { MonotonicTime.distant_past() + 1h + elapsed }

pub fn drop<T: Owned>(take item: T, reason: Reason) -> Drop<T> { Drop { item, reason } }

// Expects a push to be accepted with no drops, and returns its receipt.
pub fn accept<T: Owned + Equal>(
  edit queue: ShedQueue<T>,
  take item: T,
  elapsed: Duration,
) -> Receipt {
  (receipt, drops) = queue.push_with_receipt(item, at(elapsed))
  expect drops == []
  receipt else panic("an item that isn't refused gets a receipt")
}

// A queue that has accepted each of these items at its time.
pub fn queue_of<T: Owned + Equal>(
  take arrivals: List<(T, Duration)>,
  settings: Settings = usual,
) -> ShedQueue<T> {
  var queue = ShedQueue<T>.new(settings)
  for (item, elapsed) in take arrivals { _ = accept(edit queue, item, elapsed) }
  queue
}
