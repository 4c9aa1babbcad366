// The harms that must never happen, proved for any series of calls. The package's users can't
// import this file, which is only here for its proofs.
import ./shedqueue { Drop, Entry, ShedQueue }

// Each item is the time at which it's pushed, so its true age doesn't depend on the queue's books.
pub type Item = MonotonicTime
pub type Action = push | pop | expire | drain
pub data Call { action: Action, now: MonotonicTime }

// What one call gave back.
data Outcome { delivered: Item?, drops: List<Drop<Item>> }

fn make(edit queue: ShedQueue<Item>, call: Call) -> Outcome {
  match call.action {
    :push => Outcome { delivered: none, drops: queue.push(call.now, call.now) }
    :pop => {
      (delivered, drops) = queue.pop(call.now)
      Outcome { delivered, drops }
    }
    :expire => Outcome { delivered: none, drops: queue.expire(call.now) }
    :drain => Outcome { delivered: none, drops: queue.drain() }
  }
}

// An item is never delivered once the timeout has passed since its push.
pub fn nothing_is_delivered_late(edit queue: ShedQueue<Item>, calls: [Call]) -> Bool {
  proved require queue.entries().is_empty()
  proved require every call in calls { call.now >= queue.time }
  proved require every j in 0..calls.size {
    every i in 0..j { calls[i].now <= calls[j].now }
  }

  claim result

  for done, call in calls {
    invariant every entry in queue.entries() { entry.item == entry.arrived }
    invariant every later in calls[done..] { later.now >= queue.time }

    outcome = make(edit queue, call)
    if outcome.delivered is some(pushed) and call.now - pushed >= queue.settings.timeout {
      return false
    }
  }

  true
}

// Any item comes back as often as it was pushed, once the queue has been closed.
pub fn nothing_is_lost_or_doubled(take queue: ShedQueue<Item>, calls: [Call], item: Item) -> Bool {
  proved require queue.entries().is_empty()
  claim result

  var outstanding = 0
  for call in calls {
    invariant outstanding == times_in(queue.entries(), item)

    outstanding += count_change(edit queue, call, item)
  }

  outstanding == queue.close().count(drop => drop.item == item)
}

// Makes a call, and returns how many times `item` went in, less how many times it came out.
fn count_change(edit queue: ShedQueue<Item>, call: Call, item: Item) -> Int {
  claim times_in(queue.entries(), item) == times_in((old queue).entries(), item) + result

  spec before = queue.entries()
  spec stale = queue.stale_count(call.now)
  outcome = make(edit queue, call)
  proof if call.action is :drain {
    same_counts(outcome.drops, before, item)
  } else {
    same_counts(outcome.drops[..stale], before[..stale], item)
  }

  var change = -outcome.drops.count(drop => drop.item == item)
  if call.action is :push and call.now == item { change += 1 }
  if outcome.delivered == item { change -= 1 }
  change
}

spec fn times_in(entries: [Entry<Item>], item: Item) -> Int {
  entries.count(entry => entry.item == item)
}

proof fn same_counts(drops: [Drop<Item>], entries: [Entry<Item>], item: Item) {
  require drops.size == entries.size, every i, drop in drops { drop.item == entries[i].item }
  claim drops.count(drop => drop.item == item) == times_in(entries, item)
}

// If the oldest wait is within the target at the moment `calm`, which may be between two calls,
// then overload doesn't start during the interval that follows, and nothing is shed or displaced.
pub fn a_burst_is_not_overload(
  edit queue: ShedQueue<Item>,
  calm: MonotonicTime,
  calls: [Call],
) -> Bool {
  proved require not queue.is_overloaded() and calm >= queue.time
  proved require oldest_wait(queue, calm) <= queue.settings.target
  proved require every call in calls { 0s <= call.now - calm <= queue.settings.interval }
  claim result

  for call in calls {
    invariant queue.settings == (old queue).settings and not queue.is_overloaded()
    invariant if queue.backlog_start() is some(start) { calm - start <= queue.settings.target }

    outcome = make(edit queue, call)
    if queue.is_overloaded() or outcome.drops.any(drop => drop.reason is :shed | :displaced) {
      return false
    }
  }

  true
}

// If the oldest wait is above the target at the moment `late`, and after each call from then on,
// the queue is overloaded after every call that's at least an interval later.
pub fn standing_overload_is_noticed(
  edit queue: ShedQueue<Item>,
  late: MonotonicTime,
  calls: [Call],
) -> Bool {
  proved require late >= queue.time and oldest_wait(queue, late) > queue.settings.target
  proved require every call in calls { call.now >= late }
  claim result

  for call in calls {
    invariant queue.backlog_start() is some(start) and late - start > queue.settings.target

    _ = make(edit queue, call)
    if queue.oldest_wait() <= queue.settings.target { return true }
    if queue.time - late >= queue.settings.interval and not queue.is_overloaded() { return false }
  }

  true
}

spec fn oldest_wait(queue: ShedQueue<Item>, now: MonotonicTime) -> Duration {
  if queue.entries().first() is some(oldest) { now - oldest.arrived } else { 0s }
}
