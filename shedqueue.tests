const usual = Settings { capacity: 3 }

// A queue that has been given these items.
fn queue_of(items: [Int], settings: Settings = usual) -> ShedQueue<Int> {
  var queue = ShedQueue<Int>.new(settings)
  for item in items { expect queue.push(item) == [] }
  queue
}

fn drop(item: Int, reason: Reason) -> Drop<Int> { Drop { item, reason } }

test "items leave in arrival order" {
  var queue = queue_of([1, 2, 3])
  for item in [1, 2, 3] { expect queue.pop() == item }
  expect queue.pop() is none
}

test "a full queue hands the newcomer back" {
  var queue = queue_of([1, 2, 3])
  expect queue.push(4) == [drop(4, :refused)]
  expect queue.size() == 3
}

test "draining hands back every item, and leaves the queue usable" {
  var queue = queue_of([1, 2])
  expect queue.drain() == [drop(1, :drained), drop(2, :drained)]
  expect queue.push(3) == []
  expect queue.close() == [drop(3, :drained)]
}

test "settings that make no sense are refused" {
  expect ShedQueue<Int>.new(Settings { ..usual, capacity: each(0, -1) }) fails :no_capacity
}

test "a huge capacity takes no memory" {
  expect queue_of([1], Settings { ..usual, capacity: Int.max_value() }).size() == 1
}

unique type Request { id: Int } must finish

fn Request.answer(take self) -> Int {
  Request { id } = take self
  id
}

test "an item can be one that mustn't be copied or forgotten" {
  var queue = ShedQueue<Request>.new(Settings { ..usual, capacity: 1 }), answered = List<Int>()
  for id in [1, 2] {
    for Drop { item, .. } in take queue.push(Request { id }) { answered.push(item.answer()) }
  }

  for Drop { item, .. } in take queue.close() { answered.push(item.answer()) }
  expect answered == [2, 1]
}
