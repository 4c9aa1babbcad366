// Checks that a call's work doesn't grow with the backlog, whatever the queue is doing. A run takes
// a fraction of a second. If a call walked the backlog, it would visit over 5 * 10^11 items, which
// is far past the limit on a test's steps. So if a run doesn't finish, mend the queue, and don't
// add a `set_time_limit`.
import random
import shedqueue { Drop, Reason, Receipt, Settings, ShedQueue }
import tasks
import ./helpers { accept, at, drop, queue_of, usual, with_capacity }

const backlog = 2_000_000
const rounds = 400_000

// The backlog arrives one item each microsecond, so its oldest item is about to have waited this.
const span = backlog * 1us

// The settings that keep a queue with that backlog in each of its states.
table State           | target: Duration | interval: Duration | timeout: Duration | stale: Reason {
  within_target       | 1h               | 1h                 | span              | :expired
  above_target        | 0s               | 1h                 | span              | :expired
  overloaded_shedding | 0s               | 1us                | 1h                | :shed
  overloaded_expiring | 0s               | 1us                | span              | :expired
}

type Call = push | pop | expire | shrink_by_one

// Each item of the backlog is the microsecond in which it arrived.
fn queue_with_backlog(state: State, capacity: Int) -> ShedQueue<Int> {
  var queue = ShedQueue<Int>.new(Settings {
    capacity,
    target: state.target,
    interval: state.interval,
    timeout: state.timeout,
    overload_timeout: span,
  })

  for n in 0..backlog { expect queue.push(n, at(n * 1us)).is_empty() }
  queue
}

// Makes the same call many times, and moves the clock by `pace` microseconds before each. That many
// items go stale each time. Every answer is checked, which shows that the intended path was taken.
fn repeat(call: Call, state: State, capacity: Int, pace: Int) {
  var queue = queue_with_backlog(state, capacity), oldest = 0, size = backlog
  is_overloaded = state is :overloaded_shedding | :overloaded_expiring
  for round in 1..=rounds {
    clock = backlog - 1 + round * pace
    now = at(clock * 1us)
    var drops = List<Drop<Int>>()
    while clock - oldest >= backlog {
      drops.push(drop(oldest, state.stale))
      oldest += 1
      size -= 1
    }

    match call {
      :push => {
        if size < capacity {
          size += 1
        } else if is_overloaded {
          drops.push(drop(oldest, :displaced))
          oldest += 1
        } else {
          drops.push(drop(-round, :refused))
        }

        expect queue.push(-round, now) == drops
      }
      :pop => {
        expect queue.pop(now) == (if is_overloaded { backlog - round } else { oldest }, drops)
        if not is_overloaded { oldest += 1 }
        size -= 1
      }
      :expire => expect queue.expire(now) == drops
      :shrink_by_one => {
        drops.push(drop(oldest, :displaced))
        oldest += 1
        size -= 1
        expect queue.set_capacity(size, now) == drops
      }
    }

    expect queue.size() == size and queue.is_overloaded() == is_overloaded
    expect queue.oldest_wait() == queue.time - at(oldest * 1us)
  }
}

test "calls stay cheap while a large backlog goes stale a few items at a time" {
  repeat(each(Call.all), each(State.all), capacity: backlog, pace: each(1, 3))
}

test "calls stay cheap on a full queue, while the clock stands still or runs backwards" {
  repeat(each(Call.all), each(State.all), capacity: backlog, pace: each(0, -1))
}

test "pushes stay cheap while a large backlog grows" {
  repeat(:push, each(State.all), capacity: 2 * backlog, pace: 0)
}

// If a call's work grew with the backlog, this would take some 10^11 steps and run out of time.
test "pushes and pops that take turns stay cheap on half a million items, in both orders" {
  size = 500_000
  settings = Settings { ..usual, capacity: size, overload_timeout: 400ms }
  var queue = queue_of(List.filled_by(size, n => (n, 0ms)), settings)
  for n in 0..size {
    expect queue.pop(at(0ms)) == (n, []) and queue.push(size + n, at(0ms)) == []
  }

  for n in 0..size {
    expect queue.push(-n, at(200ms)) == [drop(size + n, :displaced)]
    expect queue.pop(at(200ms)) == (-n, []) and queue.push(-n, at(200ms)) == []
  }

  expect queue.expire(at(600ms)).size == size
}

test "overload starts and ends cheaply, and a drain is cheap, after a large backlog has gone" {
  var queue = queue_with_backlog(:overloaded_shedding, backlog)
  expect queue.expire(at(2 * span)).size == backlog

  for round in 0..rounds {
    now = at(2 * span + round * 2us)
    expect queue.push(round, now) == [] and not queue.is_overloaded()
    expect queue.expire(now + 2us) == [] and queue.is_overloaded()

    // A drain frees the backlog's memory, so the first half of the rounds do without one.
    if round < rounds / 2 {
      expect queue.pop(now + 2us) == (round, [])
    } else {
      expect queue.drain() == [drop(round, :drained)]
    }
  }
}

// Under overload, its items outlast the 110ms by which the tests below move the clock.
fn empty_queue(capacity: Int) -> ShedQueue<Int> {
  ShedQueue.new(Settings { ..usual, capacity, overload_timeout: 400ms })
}

fn hang_up(edit queue: ShedQueue<Int>, item: Int, receipt: Receipt) {
  expect queue.is_waiting(receipt)
  expect queue.withdraw(receipt, at(0ms)) == [drop(item, :withdrawn)]
  expect not queue.is_waiting(receipt) and queue.withdraw(receipt, at(0ms)) == []
}

// A queue that was given the numbers from 1 to `backlog`, and has only the first and the last left.
fn queue_after_a_crowd_hangs_up() -> ShedQueue<Int> {
  var queue = empty_queue(backlog), rng = random.new(1)
  var clients = List.filled_by(backlog, i => (i + 1, accept(edit queue, i + 1, 0ms)))
  rng.shuffle(edit clients[1..backlog - 1])
  for (item, receipt) in clients[1..backlog - 1] { hang_up(edit queue, item, receipt) }
  queue
}

test "a large backlog is withdrawn cheaply, in any order" {
  var queue = queue_after_a_crowd_hangs_up()
  for item in [1, backlog] { expect queue.pop(at(0ms)) == (item, []) }
}

test "push, pop, expire and drain stay cheap once a large backlog has been withdrawn" {
  is_overloaded = each(false, true)
  var queue = queue_after_a_crowd_hangs_up()
  now = at(if is_overloaded { 110ms } else { 0ms })
  for round in 0..rounds {
    expect queue.push(-round, now) == [] and queue.expire(now) == [] and queue.size() == 3
    expect queue.pop(now).1 == [] and queue.is_overloaded() == is_overloaded
  }

  for round in 0..rounds {
    expect queue.drain().size == 2 and queue.push(round, now) == [] and queue.push(0, now) == []
  }
}

// Pushes 0, and then the numbers from 1 to `last`, each of which replaces the one before it.
fn replace_up_to(last: Int) {
  var queue = empty_queue(4)
  _ = accept(edit queue, 0, 0ms)
  var previous = accept(edit queue, 1, 0ms)
  for item in 2..=last {
    receipt = accept(edit queue, item, 0ms)
    hang_up(edit queue, item - 1, previous)
    previous = receipt
  }

  expect queue.size() == 2
  for item in [0, last] { expect queue.pop(at(0ms)) == (item, []) }
}

// Keeping even one bit for each withdrawal would go over this limit.
test "nothing piles up while ten million items are withdrawn" {
  last = each(10_000, 10_000_000)
  tasks.isolated(limits: tasks.Limits { memory: 1 << 20 }, () => replace_up_to(last))
}

test "a million changes of capacity are cheap, with a million items waiting" {
  million = 1_000_000
  var queue = empty_queue(2)
  expect queue.set_capacity(million, at(0ms)) == []
  for item in 1..=million { _ = accept(edit queue, item, 0ms) }
  for _ in 0..million / 2 {
    for capacity in [million * million, million] {
      expect queue.set_capacity(capacity, at(0ms)) == []
    }
  }

  expect queue.push_with_receipt(0, at(0ms)) == (none, [drop(0, :refused)])
  expect queue.pop(at(0ms)) == (1, [])
}

test "a new queue with a huge capacity reserves no memory" {
  expect queue_of([(1, 0ms)], with_capacity(Int.max_value())).size() == 1
}

test "a change to a huge capacity reserves no memory" {
  capacity = each(1_000_000, 1_000_000_000_000, Int.max_value())
  tasks.isolated(limits: tasks.Limits { memory: 1 << 20 }, () => {
    var queue = empty_queue(2)
    expect queue.set_capacity(capacity, at(0ms)) == []
    for item in 1..=3 { _ = accept(edit queue, item, 0ms) }
  })
}
