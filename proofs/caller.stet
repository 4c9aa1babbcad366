// The user of a queue through whom the rules in proved.stet make their calls.
part of proved

// Each item says which push it was and when that happened, so no two are alike, and its true age
// doesn't depend on the queue's books.
pub data Item { number: Int, pushed: MonotonicTime }

// A withdrawal may bring any receipt at all, even one from another queue. A new capacity may be any
// number, even one that fails.
pub type Action =
  | push
  | push_with_receipt
  | pop
  | withdraw(Receipt)
  | set_capacity(Int)
  | expire
  | drain

pub data Call { action: Action, now: MonotonicTime }

fn Call.is_push(self) -> Bool { @action is :push | :push_with_receipt }

// Whether the queue notes the call's time.
fn Call.is_timed(self) -> Bool {
  match @action {
    :drain => false
    :set_capacity(capacity) => capacity >= 1
    else => true
  }
}

// What one call gave back.
data Outcome { delivered: Item?, drops: List<Drop<Item>>, receipt: Receipt? = none }

// A queue's user, who keeps books of their own. Every call preserves these claims, so a rule that's
// proved of any Caller holds after any series of earlier calls.
pub unique type Caller {
  queue: ShedQueue<Item>,
  // The latest time that the queue has been given since it was last empty.
  clock: MonotonicTime = MonotonicTime.distant_past(),
  pushes: Size = 0,
}
  claim @queue.time == @clock
  claim every entry in @queue.entries() { entry.arrived == entry.item.pushed }
  claim every entry in @queue.entries() { 0 <= entry.item.number < @pushes }
  claim every j, later in @queue.entries() {
    every i in 0..j { @queue.entries()[i].item.number < later.item.number }
  }

pub fn Caller.new(settings: Settings) -> Caller { Caller { queue: ShedQueue.new(settings) } }

fn Caller.make(edit self, call: Call) -> Outcome {
  if call.is_timed() {
    @clock = if @queue.size() == 0 { call.now } else { max(@clock, call.now) }
  }

  item = Item { number: @pushes, pushed: @clock }
  if call.is_push() { @pushes += 1 }

  match call.action {
    :push => Outcome { delivered: none, drops: @queue.push(item, call.now) }
    :push_with_receipt => {
      (receipt, drops) = @queue.push_with_receipt(item, call.now)
      Outcome { delivered: none, drops, receipt }
    }
    :pop => {
      (delivered, drops) = @queue.pop(call.now)
      Outcome { delivered, drops }
    }
    :withdraw(receipt) => Outcome { delivered: none, drops: @queue.withdraw(receipt, call.now) }
    :set_capacity(capacity) => {
      drops = @queue.set_capacity(capacity, call.now) catch _ { [] }
      Outcome { delivered: none, drops }
    }
    :expire => Outcome { delivered: none, drops: @queue.expire(call.now) }
    :drain => Outcome { delivered: none, drops: @queue.drain() }
  }
}
