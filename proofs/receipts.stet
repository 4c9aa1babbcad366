// Follows a receipt's item through one call, for the proof of `honors_receipt`.
part of proved

// Where the receipt's item stands, or -1 if it has already left.
spec fn position_of(queue: ShedQueue<Item>, receipt: Receipt) -> Int {
  queue.receipts().find(receipt) else -1
}

// How many of the oldest items a call begins by dropping.
spec fn cut_by(queue: ShedQueue<Item>, call: Call) -> Int {
  match call.action {
    :drain => queue.entries().size
    :set_capacity(capacity) => if capacity < 1 {
      0
    } else {
      max(queue.stale_count(call.now), queue.entries().size - capacity)
    }
    else => queue.stale_count(call.now)
  }
}

// The item and its receipt stand at that position, and at no other.
proof fn locate_item(caller: Caller, receipt: Receipt, number: Int) {
  spec at = position_of(caller.queue, receipt)

  require stands_for(caller, receipt, number)

  claim every i, entry in caller.queue.entries() { (entry.item.number == number) == (i == at) }
  claim every i, held in caller.queue.receipts() { (held == receipt) == (i == at) }
}

// If the item was among those that were cut, it has come back.
proof fn follow_item(
  before: ShedQueue<Item>,
  call: Call,
  outcome: Outcome,
  receipt: Receipt,
  number: Int,
) {
  spec at = position_of(before, receipt)
  spec cut = cut_by(before, call)

  require at < 0 or before.entries()[at].item.number == number
  require cut <= outcome.drops.size
  require every i in 0..cut { outcome.drops[i].item == before.entries()[i].item }

  claim if 0 <= at < cut {
    outcome.drops[at].item.number == number and outcome.returns_item(number)
  }
}
