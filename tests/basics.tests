// Arrival order, a full queue, expiry and draining.
import shedqueue { Settings }
import ./helpers { at, drop, queue_of, usual, with_capacity }

test "items leave in arrival order" {
  var queue = queue_of([(1, 0ms), (2, 0ms), (3, 0ms)], with_capacity(3))
  for item in [1, 2, 3] { expect queue.pop(at(1ms)) == (item, []) }
  expect queue.pop(at(1ms)) == (none, [])
}

test "a full queue hands the newcomer back" {
  var queue = queue_of([(1, 0ms), (2, 0ms), (3, 0ms)], with_capacity(3))
  expect queue.push(4, at(1ms)) == [drop(4, :refused)]
  expect queue.size() == 3
}

test "an item expires at the instant that its timeout ends" {
  var queue = queue_of([(1, 0ms), (2, 0ms)], Settings { ..usual, timeout: 50ms })
  expect queue.pop(at(50ms - 1us)) == (1, [])
  expect queue.pop(at(50ms)) == (none, [drop(2, :expired)])
}

test "expired items make room in a full queue" {
  var queue = queue_of([(1, 0ms), (2, 0ms), (3, 0ms)], with_capacity(3))
  expect queue.push(4, at(500ms)) == [drop(1, :expired), drop(2, :expired), drop(3, :expired)]
  expect queue.pop(at(501ms)) == (4, [])
}

test "a timer can collect the expired items, and leave the rest" {
  var queue = queue_of([(1, 0ms)], Settings { ..usual, timeout: 50ms })
  expect queue.push(2, at(10ms)) == []
  expect queue.expire(at(55ms)) == [drop(1, :expired)]
  expect queue.expire(at(55ms)) == [] and queue.size() == 1
}

test "draining hands back every item, and leaves the queue usable" {
  var queue = queue_of([(1, 0ms), (2, 0ms)])
  expect queue.drain() == [drop(1, :drained), drop(2, :drained)]
  expect queue.push(3, at(1ms)) == []
  expect queue.close() == [drop(3, :drained)]
}

test "drain and close take no time, so only an expire before them tells a stale item apart" {
  calls_expire = each(false, true)
  var queue = queue_of([(1, 0ms)])
  if calls_expire { expect queue.expire(at(1m)) == [drop(1, :expired)] }
  drops = if each(false, true) { queue.drain() } else { queue.close() }
  expect drops == if calls_expire { [] } else { [drop(1, :drained)] }
}
