import ./tests/helpers { at, drop, queue_of, usual, with_capacity }

test "items leave in arrival order" {
  var queue = queue_of([(1, 0ms), (2, 0ms), (3, 0ms)], with_capacity(3))
  for item in [1, 2, 3] { expect queue.pop(at(1ms)) == (item, []) }
  expect queue.pop(at(1ms)) == (none, [])
}

test "a full queue hands the newcomer back" {
  var queue = queue_of([(1, 0ms), (2, 0ms), (3, 0ms)], with_capacity(3))
  expect queue.push(4, at(1ms)) == [drop(4, :refused)]
  expect queue.size() == 3
}

test "an item expires at the instant that its timeout ends" {
  var queue = queue_of([(1, 0ms), (2, 0ms)], Settings { ..usual, timeout: 50ms })
  expect queue.pop(at(50ms - 1us)) == (1, [])
  expect queue.pop(at(50ms)) == (none, [drop(2, :expired)])
}

test "expired items make room in a full queue" {
  var queue = queue_of([(1, 0ms), (2, 0ms), (3, 0ms)], with_capacity(3))
  expect queue.push(4, at(500ms)) == [drop(1, :expired), drop(2, :expired), drop(3, :expired)]
  expect queue.pop(at(501ms)) == (4, [])
}

test "a timer can collect the expired items, and leave the rest" {
  var queue = queue_of([(1, 0ms)], Settings { ..usual, timeout: 50ms })
  expect queue.push(2, at(10ms)) == []
  expect queue.expire(at(55ms)) == [drop(1, :expired)]
  expect queue.expire(at(55ms)) == [] and queue.size() == 1
}

test "draining hands back every item, and leaves the queue usable" {
  var queue = queue_of([(1, 0ms), (2, 0ms)])
  expect queue.drain() == [drop(1, :drained), drop(2, :drained)]
  expect queue.push(3, at(1ms)) == []
  expect queue.close() == [drop(3, :drained)]
}

test "settings that make no sense are refused" {
  expect ShedQueue<Int>.new(with_capacity(each(0, -1))) fails :no_capacity
  expect ShedQueue<Int>.new(Settings { ..usual, target: -1us }) fails :negative_target
  expect ShedQueue<Int>.new(Settings { ..usual, interval: each(0s, -1s) }) fails :no_interval
  expect ShedQueue<Int>.new(Settings { ..usual, timeout: each(0s, -1s) }) fails :no_timeout

  overload_timeout = each(-1us, 0s, 500ms + 1us, 501ms)
  expect ShedQueue<Int>.new(Settings { ..usual, overload_timeout }) fails :bad_overload_timeout
}

test "each error's message names its setting, and says what it may be" {
  expect SettingsError.all.map(error => "{error.name}: {error}") == [
    "no_capacity: capacity must be at least 1",
    "negative_target: target can't be negative",
    "no_interval: interval must be more than zero",
    "no_timeout: timeout must be more than zero",
    "bad_overload_timeout: overload_timeout must be more than zero, and at most timeout",
  ]
}

test "a huge capacity takes no memory" {
  expect queue_of([(1, 0ms)], with_capacity(Int.max_value())).size() == 1
}

test "an item that's itself none isn't taken for an empty queue" {
  nothing: Text? = none
  var queue = ShedQueue<Text?>.new(with_capacity(1))
  expect queue.push(nothing, at(0ms)) == []
  expect queue.push(nothing, at(0ms)) == [Drop { item: nothing, reason: :refused }]
  expect queue.pop(at(0ms)) == (some(nothing), [])
  expect queue.pop(at(0ms)).0 is none
}

unique type Request { id: Int } must finish

fn Request.answer(take self) -> Int {
  Request { id } = take self
  id
}

test "an item can be one that mustn't be copied or forgotten" {
  var queue = ShedQueue<Request>.new(with_capacity(1)), answered = List<Int>()
  for id in [1, 2] {
    drops = queue.push(Request { id }, at(0ms))
    for Drop { item, .. } in take drops { answered.push(item.answer()) }
  }

  for Drop { item, .. } in take queue.close() { answered.push(item.answer()) }
  expect answered == [2, 1]
}

fn answer_all(take drops: List<Drop<Request>>) -> List<Drop<Int>> {
  var answered = List<Drop<Int>>()
  for Drop { item, reason } in take drops { answered.push(drop(item.answer(), reason)) }
  answered
}

// Expects a pop to drop nothing, and returns the id that it delivered.
fn serve(edit queue: ShedQueue<Request>, now: MonotonicTime) -> Int? {
  (next, drops) = queue.pop(now)
  expect answer_all(drops) == []
  request = take next else return none
  request.answer()
}

test "such an item can be delivered in either order, shed, displaced, drained or left to expire" {
  var queue = ShedQueue<Request>.new(with_capacity(3))
  for id in [1, 2] { expect answer_all(queue.push(Request { id }, at(0ms))) == [] }
  expect serve(edit queue, at(0ms)) == 1

  for id in [3, 4] {
    expect answer_all(queue.push(Request { id }, at(100ms))) == []
  }

  expect answer_all(queue.push(Request { id: 5 }, at(110ms))) == [drop(2, :shed)]
  expect answer_all(queue.push(Request { id: 6 }, at(110ms))) == [drop(3, :displaced)]
  expect serve(edit queue, at(110ms)) == 6
  expect answer_all(queue.drain()) == [drop(4, :drained), drop(5, :drained)]

  expect answer_all(queue.push(Request { id: 7 }, at(200ms))) == []
  expect answer_all(queue.expire(at(700ms))) == [drop(7, :expired)]
  expect answer_all(queue.close()) == []
}

test "such an item can be withdrawn, and its receipt can be copied" {
  var queue = ShedQueue<Request>.new(usual)
  (given, drops) = queue.push_with_receipt(Request { id: 1 }, at(0ms))
  expect answer_all(drops) == []
  copies = List.filled(2, given else panic("the queue has room"))
  expect answer_all(queue.withdraw(copies[0], at(1ms))) == [drop(1, :withdrawn)]
  expect answer_all(queue.withdraw(copies[1], at(1ms))) == []
  expect answer_all(queue.close()) == []
}

// Returns none if the change fails.
fn resize(edit queue: ShedQueue<Request>, capacity: Int) -> List<Drop<Int>>? {
  drops = queue.set_capacity(capacity, at(0ms)) catch _ { return none }
  answer_all(drops)
}

test "such an item outlasts a change of capacity that fails, and comes back if it doesn't fit" {
  var queue = ShedQueue<Request>.new(usual)
  for id in [1, 2] { expect answer_all(queue.push(Request { id }, at(0ms))) == [] }
  expect resize(edit queue, 0) is none
  expect resize(edit queue, 1) == [drop(1, :displaced)]
  expect answer_all(queue.close()) == [drop(2, :drained)]
}

// If a call's work grew with the backlog, this would take some 10^11 steps and run out of time.
test "calls stay cheap with a backlog of half a million, in both orders" {
  backlog = 500_000
  settings = Settings { ..usual, capacity: backlog, overload_timeout: 400ms }
  var queue = queue_of(List.filled_by(backlog, n => (n, 0ms)), settings)
  for n in 0..backlog {
    expect queue.pop(at(0ms)) == (n, []) and queue.push(backlog + n, at(0ms)) == []
  }

  for n in 0..backlog {
    expect queue.push(-n, at(200ms)) == [drop(backlog + n, :displaced)]
    expect queue.pop(at(200ms)) == (-n, []) and queue.push(-n, at(200ms)) == []
  }

  expect queue.expire(at(600ms)).size == backlog
}
