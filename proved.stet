// The harms that must never happen, proved for any series of calls, whose times may be in any
// order. The package's users can't import this file, which is only here for its proofs. The
// rules are in the order of README.md's "What's proved".
//
// Each rule is a `pub fn` that returns false if it sees the harm, and claims that it never does. It
// makes its calls through a Caller, which numbers its items and keeps its own clock. That's in
// proofs/caller.stet, and the other parts only serve the proofs.
part proofs/caller, proofs/counting, proofs/receipts

import ./shedqueue { Drop, Entry, Receipt, Settings, ShedQueue }

// An item is never delivered once `timeout` has passed since its push. Nor is it delivered once
// `overload_timeout` has, if the queue shows any sign of overload before, during or after the call.
pub fn nothing_is_delivered_late(edit caller: Caller, calls: [Call]) -> Bool {
  claim result

  settings = caller.queue.settings
  for call in calls {
    was_overloaded = caller.queue.is_overloaded()
    outcome = caller.make(call)
    item = outcome.delivered else continue
    waited = caller.clock - item.pushed
    if waited >= settings.timeout { return false }
    if was_overloaded or shows_overload(caller, call, outcome) {
      if waited >= settings.overload_timeout { return false }
    }
  }

  true
}

// Whether a call left the queue overloaded, or dropped an item as only an overloaded queue may.
fn shows_overload(caller: Caller, call: Call, outcome: Outcome) -> Bool {
  caller.queue.is_overloaded()
    or outcome.drops.any(drop => drop.reason is :shed)
    or (call.action is not :set_capacity(_)
      and outcome.drops.any(drop => drop.reason is :displaced))
}

// Any item comes back as often as it was pushed, once the queue has been closed.
pub fn nothing_is_lost_or_doubled(take caller: Caller, calls: [Call], item: Item) -> Bool {
  proved require caller.queue.entries().is_empty()
  claim result

  var outstanding = 0
  for call in calls {
    invariant outstanding == times_in(caller.queue.entries(), item)

    outstanding += count_change(edit caller, call, item)
  }

  Caller { queue, .. } = take caller
  outstanding == queue.close().count(drop => drop.item == item)
}

// An item is only dropped if it's stale, if there's no room, or if its caller asked for it back.
pub fn nothing_is_dropped_without_cause(edit caller: Caller, calls: [Call]) -> Bool {
  claim result

  settings = caller.queue.settings
  for call in calls {
    outcome = caller.make(call)
    was_pushed_when_full = call.is_push() and caller.queue.size() == caller.queue.settings.capacity
    was_cut_to_fit = call.action == :set_capacity(caller.queue.size())
    for Drop { item, reason } in outcome.drops {
      waited = caller.clock - item.pushed
      is_newcomer = item.number == caller.pushes - 1
      has_cause = match reason {
        :expired => waited >= settings.timeout
        :shed => settings.overload_timeout <= waited < settings.timeout
        :refused => was_pushed_when_full and is_newcomer and not caller.queue.is_overloaded()
        :displaced => {
          was_cut_to_fit
            or (was_pushed_when_full and not is_newcomer and caller.queue.is_overloaded())
        }
        :drained => call.action is :drain
        :withdrawn => call.action is :withdraw(_) and waited < settings.timeout
      }

      if not has_cause { return false }
    }
  }

  true
}

// `size` is always the number of items that have been pushed and haven't come back. It never passes
// the latest capacity, and `pop` only comes back with no item if none is left.
pub fn size_counts_what_is_owed(edit caller: Caller, calls: [Call]) -> Bool {
  claim result

  var capacity = caller.queue.settings.capacity
  var owed: Int = caller.queue.size()
  for call in calls {
    invariant owed == caller.queue.entries().size and caller.queue.settings.capacity == capacity

    outcome = caller.make(call)
    if call.action is :set_capacity(changed) and changed >= 1 { capacity = changed }
    if call.is_push() { owed += 1 }
    if outcome.delivered is not none { owed -= 1 }
    owed -= outcome.drops.size
    if caller.queue.size() != owed or owed > capacity { return false }
    if call.action is :pop and outcome.delivered is none and owed > 0 { return false }
  }

  true
}

// No item leaves ahead of one that was accepted before it, whether it's delivered or dropped. The
// exceptions are an item that's withdrawn, and one that's delivered while the queue stays
// overloaded.
pub fn items_leave_in_arrival_order(edit caller: Caller, calls: [Call]) -> Bool {
  claim result

  // The number of the last item that left, apart from those exceptions.
  var last = -1
  for call in calls {
    invariant last < caller.pushes
    invariant every entry in caller.queue.entries() { last < entry.item.number }

    outcome = caller.make(call)
    for at, drop in outcome.drops {
      invariant last < caller.pushes
      invariant every entry in caller.queue.entries() { last < entry.item.number }
      invariant every later in outcome.drops[at..] { last < later.item.number }

      if drop.reason is :refused { continue }
      if drop.item.number <= last { return false }
      if drop.reason is not :withdrawn { last = drop.item.number }
    }

    item = outcome.delivered else continue
    if item.number <= last { return false }
    if not caller.queue.is_overloaded() { last = item.number }
  }

  true
}

// Under overload, the item that's delivered was pushed after every one that's left waiting.
pub fn overload_serves_the_newest(edit caller: Caller, now: MonotonicTime) -> Bool {
  claim result

  was_overloaded = caller.queue.is_overloaded()
  pop = Call { action: :pop, now }
  outcome = caller.make(pop)
  item = outcome.delivered else return true
  if not (was_overloaded or shows_overload(caller, pop, outcome)) { return true }
  left = caller.make(Call { action: :drain, now }).drops
  left.all(drop => drop.item.number < item.number)
}

// If the oldest wait is within the target at the moment `calm`, which may be between two calls,
// then overload doesn't start during the interval that follows, and nothing is shed, or displaced
// by a push.
pub fn a_burst_is_not_overload(edit caller: Caller, calm: MonotonicTime, calls: [Call]) -> Bool {
  proved require not caller.queue.is_overloaded()
  proved require calm >= caller.clock or caller.queue.entries().is_empty()
  proved require oldest_wait(caller, calm) <= caller.queue.settings.target
  proved require every call in calls { call.now - calm <= caller.queue.settings.interval }
  claim result

  spec settings = caller.queue.settings
  for call in calls {
    invariant has_timings_of(caller.queue.settings, settings) and not caller.queue.is_overloaded()
    invariant if caller.queue.backlog_start() is some(start) { calm - start <= settings.target }

    outcome = caller.make(call)

    // The calls have to begin at `calm` or later. Their times may then fall back before it, except
    // on an empty queue, which would take that time and so be at an earlier calm moment.
    if call.is_timed() and caller.clock < calm { return true }
    if shows_overload(caller, call, outcome) { return false }
  }

  true
}

// Say that the oldest wait is above the target at the moment `late`, and after each call in the
// interval that follows. From then until it's empty, the queue is overloaded. That includes the
// first call after the interval, even if that call brings the wait down or empties the queue.
pub fn standing_overload_is_noticed(
  edit caller: Caller,
  late: MonotonicTime,
  calls: [Call],
) -> Bool {
  proved require late >= caller.clock and oldest_wait(caller, late) > caller.queue.settings.target
  claim result

  settings = caller.queue.settings
  for call in calls {
    invariant if caller.clock - late < settings.interval {
      caller.queue.backlog_start() is some(start) and late - start > settings.target
    } else {
      caller.queue.is_overloaded()
    }

    outcome = caller.make(call)
    if caller.clock - late < settings.interval {
      if caller.queue.oldest_wait() <= settings.target { return true }
      continue
    }

    // Nothing stale is delivered or kept, and no newcomer is turned away.
    if outcome.delivered is some(item) and caller.clock - item.pushed >= settings.overload_timeout {
      return false
    }

    if caller.queue.oldest_wait() >= settings.overload_timeout { return false }
    if outcome.drops.any(drop => drop.reason is :refused) { return false }

    // Overload ends with the last item of the backlog. A push may then begin a new one.
    is_cleared = caller.queue.size() == if call.is_push() { 1 } else { 0 }
    if is_cleared and not outcome.drops.any(drop => drop.reason is :displaced) {
      return not caller.queue.is_overloaded()
    }

    if not caller.queue.is_overloaded() { return false }
  }

  true
}

spec fn oldest_wait(caller: Caller, now: MonotonicTime) -> Duration {
  if caller.queue.entries().first() is some(oldest) { now - oldest.item.pushed } else { 0s }
}

spec fn has_timings_of(settings: Settings, other: Settings) -> Bool {
  settings == Settings { ..other, capacity: settings.capacity }
}

// Once a queue is empty, no time that it was given before affects a later item. Any two empty
// queues with the same settings are alike, whatever their pasts. This shows that they then give the
// same answers to a call and are still alike, so it goes on through any series of calls.
pub fn an_empty_queue_forgets_its_times(
  edit one: Caller,
  edit other: Caller,
  call: Call,
  twin: Call,
) -> Bool {
  proved require are_alike(one, other) and are_twins(one, call, other, twin)
  claim result and are_alike(one, other)

  // Both calls begin alike, by dropping the same stale items.
  prove one.queue.time_at(call.now) == other.queue.time_at(call.now)
  prove one.queue.is_overloaded_at(call.now) == other.queue.is_overloaded_at(call.now)
  prove one.queue.stale_count(call.now) == other.queue.stale_count(call.now)

  outcome = one.make(call)
  twin_outcome = other.make(twin)
  prove outcome.drops == twin_outcome.drops by { cases call.action }
  prove one.queue.entries() == other.queue.entries()
  outcome.delivered == twin_outcome.delivered
    and outcome.drops == twin_outcome.drops
    and (outcome.receipt is none) == (twin_outcome.receipt is none)
    and one.queue.oldest_wait() == other.queue.oldest_wait()
    and one.queue.is_overloaded() == other.queue.is_overloaded()
}

// The pushes are only counted so that both callers give their next item the same number.
spec fn are_alike(one: Caller, other: Caller) -> Bool {
  one.pushes == other.pushes
    and one.queue.settings == other.queue.settings
    and one.queue.entries() == other.queue.entries()
    and if not one.queue.entries().is_empty() {
      one.clock == other.clock
        and one.queue.backlog_start() == other.queue.backlog_start()
        and one.queue.is_overloaded() == other.queue.is_overloaded()
    }
}

// Whether the calls are the same. Each queue has its own receipts, so two withdrawals are the same
// if they ask for the item in the same place, or if both ask for none.
spec fn are_twins(one: Caller, call: Call, other: Caller, twin: Call) -> Bool {
  call.now == twin.now
    and if call.action is :withdraw(mine) and twin.action is :withdraw(theirs) {
      one.queue.receipts().find(mine) == other.queue.receipts().find(theirs)
    } else {
      call.action == twin.action
    }
}

// A push is either refused or given a receipt, which stands for that item through any later calls.
pub fn a_receipt_stands_for_its_item(
  edit caller: Caller,
  now: MonotonicTime,
  calls: [Call],
) -> Bool {
  claim result

  number = caller.pushes
  push = caller.make(Call { action: :push_with_receipt, now })
  is_refused = push.drops.any(drop => drop.item.number == number and drop.reason is :refused)
  receipt = push.receipt else return is_refused
  if push.returns_item(number) or not caller.queue.is_waiting(receipt) { return false }

  for call in calls {
    if not honors_receipt(edit caller, call, receipt, number) { return false }
  }

  true
}

// Makes a call, and returns whether it kept faith with the receipt for the item `number`.
fn honors_receipt(edit caller: Caller, call: Call, receipt: Receipt, number: Int) -> Bool {
  proved require stands_for(caller, receipt, number)
  claim result and stands_for(caller, receipt, number)

  spec before = caller.queue
  was_waiting = caller.queue.is_waiting(receipt)
  proof locate_item(caller, receipt, number)
  outcome = caller.make(call)
  proof follow_item(before, call, outcome, receipt, number)
  prove stands_for(caller, receipt, number)

  came_back = outcome.returns_item(number)
  is_mine = call.action == :withdraw(receipt)

  // The receipt says that the item is waiting until it comes back, and it never comes back again.
  if caller.queue.is_waiting(receipt) != (was_waiting and not came_back) { return false }
  if came_back and not was_waiting { return false }

  // This receipt always gets the item back. It withdraws no other, and no other withdraws it.
  if is_mine and was_waiting and not came_back { return false }
  outcome.drops.all(
    drop => drop.reason is not :withdrawn or (drop.item.number == number) == is_mine
  )
}

fn Outcome.returns_item(self, number: Int) -> Bool {
  @delivered?.number == number or @drops.any(drop => drop.item.number == number)
}

spec fn stands_for(caller: Caller, receipt: Receipt, number: Int) -> Bool {
  number < caller.pushes
    and caller.queue.has_given(receipt)
    and every i, held in caller.queue.receipts() {
      (held == receipt) == (caller.queue.entries()[i].item.number == number)
    }
}

// In any queue at all, a receipt only stands for an item whose wait began when its own item's did.
// If there's none, it isn't waiting and withdraws nothing, as if its item had left.
pub fn a_receipt_keeps_to_its_time(
  edit giver: Caller,
  pushed: MonotonicTime,
  edit other: Caller,
  now: MonotonicTime,
) -> Bool {
  claim result

  receipt = giver.make(Call { action: :push_with_receipt, now: pushed }).receipt else return true
  began = giver.clock
  was_waiting = other.queue.is_waiting(receipt)
  drops = other.make(Call { action: :withdraw(receipt), now }).drops
  if was_waiting and not drops.any(drop => drop.item.pushed == began) { return false }
  drops.all(drop => drop.reason is not :withdrawn or (was_waiting and drop.item.pushed == began))
}
