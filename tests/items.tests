// Items that are optional, or that mustn't be copied or forgotten.
import shedqueue { Drop, ShedQueue }
import ./helpers { at, drop, usual, with_capacity }

test "an item that's itself none isn't taken for an empty queue" {
  nothing: Text? = none
  var queue = ShedQueue<Text?>.new(with_capacity(1))
  expect queue.push(nothing, at(0ms)) == []
  expect queue.push(nothing, at(0ms)) == [Drop { item: nothing, reason: :refused }]
  expect queue.pop(at(0ms)) == (some(nothing), [])
  expect queue.pop(at(0ms)).0 is none
}

unique type Request { id: Int } must finish

fn Request.answer(take self) -> Int {
  Request { id } = take self
  id
}

test "a `must finish` item comes back when it's refused, or when the queue is closed" {
  var queue = ShedQueue<Request>.new(with_capacity(1)), answered = List<Int>()
  for id in [1, 2] {
    drops = queue.push(Request { id }, at(0ms))
    for Drop { item, .. } in take drops { answered.push(item.answer()) }
  }

  for Drop { item, .. } in take queue.close() { answered.push(item.answer()) }
  expect answered == [2, 1]
}

fn answer_all(take drops: List<Drop<Request>>) -> List<Drop<Int>> {
  var answered = List<Drop<Int>>()
  for Drop { item, reason } in take drops { answered.push(drop(item.answer(), reason)) }
  answered
}

// Expects a pop to drop nothing, and returns the id that it delivered.
fn serve(edit queue: ShedQueue<Request>, now: MonotonicTime) -> Int? {
  (next, drops) = queue.pop(now)
  expect answer_all(drops) == []
  request = take next else return none
  request.answer()
}

test "a `must finish` item can be delivered in either order, shed, displaced, drained or expired" {
  var queue = ShedQueue<Request>.new(with_capacity(3))
  for id in [1, 2] { expect answer_all(queue.push(Request { id }, at(0ms))) == [] }
  expect serve(edit queue, at(0ms)) == 1

  for id in [3, 4] {
    expect answer_all(queue.push(Request { id }, at(100ms))) == []
  }

  expect answer_all(queue.push(Request { id: 5 }, at(110ms))) == [drop(2, :shed)]
  expect answer_all(queue.push(Request { id: 6 }, at(110ms))) == [drop(3, :displaced)]
  expect serve(edit queue, at(110ms)) == 6
  expect answer_all(queue.drain()) == [drop(4, :drained), drop(5, :drained)]

  expect answer_all(queue.push(Request { id: 7 }, at(200ms))) == []
  expect answer_all(queue.expire(at(700ms))) == [drop(7, :expired)]
  expect answer_all(queue.close()) == []
}

test "a `must finish` item can be withdrawn, and its receipt can be copied" {
  var queue = ShedQueue<Request>.new(usual)
  (given, drops) = queue.push_with_receipt(Request { id: 1 }, at(0ms))
  expect answer_all(drops) == []
  copies = List.filled(2, given else panic("the queue has room"))
  expect answer_all(queue.withdraw(copies[0], at(1ms))) == [drop(1, :withdrawn)]
  expect answer_all(queue.withdraw(copies[1], at(1ms))) == []
  expect answer_all(queue.close()) == []
}

// Returns none if the change fails.
fn resize(edit queue: ShedQueue<Request>, capacity: Int) -> List<Drop<Int>>? {
  drops = queue.set_capacity(capacity, at(0ms)) catch _ { return none }
  answer_all(drops)
}

test "a `must finish` item outlasts a failed change of capacity, and a lower one hands it back" {
  var queue = ShedQueue<Request>.new(usual)
  for id in [1, 2] { expect answer_all(queue.push(Request { id }, at(0ms))) == [] }
  expect resize(edit queue, 0) is none
  expect resize(edit queue, 1) == [drop(1, :displaced)]
  expect answer_all(queue.close()) == [drop(2, :drained)]
}
