// Counts an item in and out of the queue, for the proof of `nothing_is_lost_or_doubled`.
part of proved

// Makes a call, and returns how many times `item` went in, less how many times it came out.
fn count_change(edit caller: Caller, call: Call, item: Item) -> Int {
  spec before = (old caller).queue.entries()
  claim times_in(caller.queue.entries(), item) == times_in(before, item) + result by {
    cases call.action
  }

  spec queue = caller.queue
  spec stale = queue.stale_count(call.now)
  number = caller.pushes
  outcome = caller.make(call)
  newcomer = Item { number, pushed: caller.clock }
  proof if call.is_push() {
    push_counts(queue, caller.queue, newcomer, call.now, outcome.drops, item)
  } else if call.action is :drain | :set_capacity(_) {
    front_counts(outcome.drops, before, item)
  } else {
    stale_counts(queue, call.now, outcome.drops, item)
  }

  proof if call.action is :withdraw(receipt)
      and queue.receipts()[stale..].find(receipt) is some(at) {
    count_without(before[stale..], at, item)
  }

  var change = -outcome.drops.count(drop => drop.item == item)
  if call.is_push() and item == newcomer { change += 1 }
  if outcome.delivered == item { change -= 1 }
  change
}

spec fn times_in(entries: [Entry<Item>], item: Item) -> Int {
  entries.count(entry => entry.item == item)
}

spec fn times_dropped(drops: [Drop<Item>], item: Item) -> Int {
  drops.count(drop => drop.item == item)
}

proof fn push_counts(
  before: ShedQueue<Item>,
  after: ShedQueue<Item>,
  newcomer: Item,
  now: MonotonicTime,
  drops: [Drop<Item>],
  item: Item,
) {
  require after.is_after_push(before, newcomer, now, drops)
  claim times_in(after.entries(), item) + times_dropped(drops, item)
    == times_in(before.entries(), item) + Int(newcomer == item)

  stale_counts(before, now, drops, item)
}

// The stale items come back as the first drops, so the rest of a proof is only about the fresh
// ones.
proof fn stale_counts(queue: ShedQueue<Item>, now: MonotonicTime, drops: [Drop<Item>], item: Item) {
  spec stale = queue.stale_count(now)

  require stale <= drops.size, queue.are_stale_drops(drops[..stale], now)

  claim times_in(queue.entries(), item) - times_dropped(drops, item)
    == times_in(queue.entries()[stale..], item) - times_dropped(drops[stale..], item)

  front_counts(drops[..stale], queue.entries(), item)
}

proof fn front_counts(drops: [Drop<Item>], entries: [Entry<Item>], item: Item) {
  require drops.size <= entries.size, every i, drop in drops { drop.item == entries[i].item }
  claim times_in(entries, item)
    == times_dropped(drops, item) + times_in(entries[drops.size..], item)
}

proof fn count_without(entries: [Entry<Item>], at: Int, item: Item) {
  require 0 <= at < entries.size
  claim times_in(entries.without(at), item)
    == times_in(entries, item) - Int(entries[at].item == item)
}
