// A queue that absorbs brief bursts in arrival order, switches to newest first under standing
// overload, and hands back every item that it drops.
//
// It never reads a clock. Each call is given the time, which an empty queue takes as it is. While
// items are waiting, a time that's earlier than the queue's current one counts as the current one.
//
// An item is *stale* once it has waited for `timeout`, or under overload for `overload_timeout`,
// and until then it's *fresh*. A stale item is dropped as `expired` if it has waited for `timeout`,
// and otherwise as `shed`.

pub module

must not panic
must terminate

import ./detector { Detector }
import ./line { Line }

pub data Settings {
  // The most items that may wait at once. Memory is only taken as they arrive. It's the one setting
  // that can be changed later, by `set_capacity`.
  capacity: Int,
  // Overload starts once the oldest item's wait has stayed above `target` for a whole `interval`.
  target: Duration,
  interval: Duration,
  // An item expires once it has waited this long.
  timeout: Duration,
  // Under overload, an item is shed once it has waited this long. It's at most `timeout`.
  overload_timeout: Duration,
}

pub table SettingsError | message: Str {
  no_capacity           | "capacity must be at least 1"
  negative_target       | "target can't be negative"
  no_interval           | "interval must be more than zero"
  no_timeout            | "timeout must be more than zero"
  bad_overload_timeout  | "overload_timeout must be more than zero, and at most timeout"
}

SettingsError is Shown {
  fn text(self) -> Text { @message }
}

// Why an item won't be delivered.
pub type Reason =
  // It waited for the whole `timeout`.
  | expired
  // It waited for `overload_timeout`, though not for `timeout`, and the queue was overloaded.
  | shed
  // It arrived at a full queue that wasn't overloaded, and was never accepted.
  | refused
  // It was the oldest item when there were too many: a new one arrived at a full, overloaded queue,
  // or the capacity was lowered.
  | displaced
  // It was still waiting when the queue was drained or closed.
  | drained
  // It was taken back with its receipt.
  | withdrawn

// An item that's handed back without being delivered.
pub data Drop<T: Owned + Any> { item: T, reason: Reason }

// Stands for one push, and is plain data whatever the item's type. Use it only with the queue that
// gave it, since another may take it for that of an item whose wait began at the very same time.
pub type Receipt = line.Receipt

// A waiting `item`, and when it `arrived`. It's public only so that claims can speak of it.
pub type Entry<T: Owned + Any> = line.Entry<T>

// The type is unique, since a copy of a queue would deliver each item a second time.
pub unique type ShedQueue<T: Owned + Any> {
  pub readonly settings: Settings,
  // The queue's current time. It never goes back while items are waiting.
  pub readonly time: MonotonicTime = MonotonicTime.distant_past(),
  // Only `expire` updates this, so a call that takes a time or adds an item has to begin with that.
  // If the queue has emptied since, it's still about the backlog that has gone.
  detector: Detector = Detector.new(),
  // The oldest is at the front, so the stale items are all there.
  waiting: Line<T> = Line.new(),
}
  claim @settings.are_valid() and @waiting.size() <= @settings.capacity
  claim is_in_arrival_order(@entries()) and every entry in @entries() { entry.arrived <= @time }

  // Nothing that's left after a call is stale.
  claim every entry in @entries() { @time - entry.arrived < @timeout_at(@time) }

  // While items are waiting, the detector is about their backlog, and has missed no overload.
  claim if @entries().first() is some(oldest) {
    @backlog_start() is some(start)
      and start <= oldest.arrived
      and @detector.is_overloaded == @is_overloaded_at(@time)
  }

  // The interval only starts again if the oldest wait comes back within the target.
  claim every pub method {
    if @oldest_wait() > @settings.target { @backlog_start() == (old self).backlog_start() }
  }

  // A receipt that has been given is never given again, even after a drain.
  claim every pub method { @waiting.remembers_receipts_of(old @waiting) }

pub fn ShedQueue.new(settings: Settings) -> ShedQueue<T> fails SettingsError {
  claim succeeds == settings.are_valid()
  claim if succeeds { result.settings == settings and result.entries().is_empty() }
  claim if succeeds { result.time == MonotonicTime.distant_past() }

  // A failure never blames a setting that's fine.
  claim if fails :no_capacity { settings.capacity < 1 }
  claim if fails :negative_target { settings.target < 0s }
  claim if fails :no_interval { settings.interval <= 0s }
  claim if fails :no_timeout { settings.timeout <= 0s }
  claim if fails :bad_overload_timeout {
    settings.overload_timeout <= 0s or settings.overload_timeout > settings.timeout
  }

  if settings.capacity < 1 { fail :no_capacity }
  if settings.target < 0s { fail :negative_target }
  if settings.interval <= 0s { fail :no_interval }
  if settings.timeout <= 0s { fail :no_timeout }
  if not (0s < settings.overload_timeout <= settings.timeout) { fail :bad_overload_timeout }
  ShedQueue { settings }
}

// The number of items that are waiting, including any that have gone stale since the last call.
pub fn ShedQueue.size(self) -> Size {
  claim result == @entries().size and result <= @settings.capacity

  @waiting.size()
}

// How long the oldest item had waited when the last call ended, or zero if the queue is empty.
pub fn ShedQueue.oldest_wait(self) -> Duration {
  claim result == if @entries().is_empty() { 0s } else { @time - @entries()[0].arrived }

  if @waiting.first_arrival() is some(arrived) { @time - arrived } else { 0s }
}

// Whether the queue was overloaded when the last call ended. It stays so until it's empty.
pub fn ShedQueue.is_overloaded(self) -> Bool {
  claim result == @is_overloaded_at(@time)

  @detector.is_overloaded and not @waiting.is_empty()
}

// Whether a receipt's item was waiting when the last call ended, even if it's stale by now.
pub fn ShedQueue.is_waiting(self, receipt: Receipt) -> Bool {
  claim result == @receipts().has(receipt)

  @waiting.has(receipt)
}

// Adds an item, and returns the items that were dropped, oldest first. If the queue is still full
// once the stale ones have gone, it also drops the item that it would have served last. That's
// the new one, or under overload the oldest.
pub fn ShedQueue.push(edit self, take item: T, now: MonotonicTime) -> List<Drop<T>> {
  claim @is_after_push(old self, old item, now, result)

  (_, drops) = @push_with_receipt(item, now)
  drops
}

// Does what `push` does, and also returns a receipt for the item, unless it was refused.
pub fn ShedQueue.push_with_receipt(
  edit self,
  take item: T,
  now: MonotonicTime,
) -> (Receipt?, List<Drop<T>>) {
  claim @is_after_push(old self, old item, now, result.1)
  claim (result.0 is none) == (result.1.last()?.reason == :refused)
  claim if result.0 is some(receipt) { @receipts().last() == receipt }

  var drops = @expire(now)
  if @waiting.size() >= @settings.capacity {
    if not @detector.is_overloaded {
      drops.push(Drop { item, reason: :refused })
      return (none, drops)
    }

    drops.push(drop_oldest(edit @waiting, :displaced))
  }

  receipt = @waiting.push_back(Entry { item, arrived: @time })
  (receipt, drops)
}

// Returns the next item to work on, if there is one, and the items that were dropped, oldest first.
// The next item is the oldest fresh one, or under overload the newest.
pub fn ShedQueue.pop(edit self, now: MonotonicTime) -> (T?, List<Drop<T>>) {
  spec stale = (old self).stale_count(now)
  spec fresh = (old self).entries()[stale..]

  claim @time == (old self).time_at(now) and @settings == old @settings
  claim (old self).are_stale_drops(result.1, now)
  claim @is_overloaded() == ((old self).is_overloaded_at(now) and fresh.size > 1)
  claim if fresh.is_empty() {
    result.0 is none and @entries().is_empty()
  } else {
    next = if (old self).is_overloaded_at(now) { fresh.size - 1 } else { 0 }
    identical(result.0, some(fresh[next].item))
      and identical(@entries(), fresh.without(next))
      and @receipts() == (old self).receipts()[stale..].without(next)
  }

  drops = @expire(now)
  if @waiting.is_empty() { return (none, drops) }
  next = if @detector.is_overloaded { @waiting.remove_last() } else { @waiting.remove_first() }
  Entry { item, .. } = take next
  (item, drops)
}

// Takes back a receipt's item, wherever it stands. Returns the stale items, oldest first, and then
// that one if it was waiting and fresh. It's no error if it has already left.
pub fn ShedQueue.withdraw(edit self, receipt: Receipt, now: MonotonicTime) -> List<Drop<T>> {
  spec stale = (old self).stale_count(now)
  spec fresh = (old self).entries()[stale..]
  spec fresh_receipts = (old self).receipts()[stale..]

  claim @time == (old self).time_at(now) and @settings == old @settings
  claim (old self).are_stale_drops(result[..stale], now)
  claim @is_overloaded() == ((old self).is_overloaded_at(now) and not @entries().is_empty())
  claim if fresh_receipts.find(receipt) is some(position) {
    identical(result[stale..], [Drop { item: fresh[position].item, reason: :withdrawn }])
      and identical(@entries(), fresh.without(position))
      and @receipts() == fresh_receipts.without(position)
  } else {
    result.size == stale and identical(@entries(), fresh) and @receipts() == fresh_receipts
  }

  var drops = @expire(now)
  if not @waiting.has(receipt) { return drops }
  Entry { item, .. } = @waiting.remove(receipt)
  drops.push(Drop { item, reason: :withdrawn })
  drops
}

// Changes the capacity, and returns the items that were dropped, oldest first. If more are left
// than fit once the stale ones have gone, it displaces the oldest. A failure changes nothing.
pub fn ShedQueue.set_capacity(edit self, capacity: Int, now: MonotonicTime) -> List<Drop<T>>
    fails SettingsError {
  spec stale = (old self).stale_count(now)
  spec dropped = max(stale, (old self).entries().size - capacity)

  claim if capacity < 1 { fails :no_capacity and identical(self, old self) } else { succeeds }
  claim if succeeds {
    @time == (old self).time_at(now)
      and @settings == Settings { ..old @settings, capacity }
      and result.size == dropped
      and (old self).are_stale_drops(result[..stale], now)
      and are_dropped_as(:displaced, result[stale..], (old self).entries()[stale..dropped])
      and identical(@entries(), (old self).entries()[dropped..])
      and @receipts() == (old self).receipts()[dropped..]
      and @is_overloaded() == ((old self).is_overloaded_at(now) and stale < (old self).size())
  }

  if capacity < 1 { fail :no_capacity }

  // The oldest go even without overload, so that items still leave in arrival order.
  var drops = @expire(now)
  drop_many(edit @waiting, max(@waiting.size() - capacity, 0), :displaced, edit drops)
  @settings.capacity = capacity
  drops
}

// Hands back the stale items, oldest first. Every other call that takes a time begins with this, so
// call it from a timer only if drops have to be noticed between those.
pub fn ShedQueue.expire(edit self, now: MonotonicTime) -> List<Drop<T>> {
  claim @time == (old self).time_at(now) and @settings == old @settings
  claim (old self).are_stale_drops(result, now)
  claim identical(@entries(), (old self).entries()[result.size..])
  claim @receipts() == (old self).receipts()[result.size..]
  claim if @entries().is_empty() { not @detector.is_overloaded }
  claim @is_overloaded() == ((old self).is_overloaded_at(now) and not @entries().is_empty())

  // Time only passes here, so this is soon enough for the detector to see what the last call left.
  if @waiting.first_arrival() is some(arrived) {
    before = @time
    @time = max(before, now)
    @detector.advance(arrived, before, @time, @settings.target, @settings.interval)
  } else {
    @time = now
  }

  var drops = List<Drop<T>>()
  timeout = if @detector.is_overloaded { @settings.overload_timeout } else { @settings.timeout }
  while @waiting.first_arrival() is some(arrived) and @time - arrived >= timeout {
    // A user's `must terminate` proves again, for their type of item, that each loop here ends.
    // This one can't count its items first, so that proof needs to see the line get shorter.
    decreases @waiting.size()

    // The items that have left the front are the drops so far, each with its true reason.
    invariant identical(@waiting.entries(), (old self).entries()[drops.size..])
    invariant @waiting.receipts == (old self).receipts()[drops.size..]
    invariant every i, drop in drops { (old self).is_stale_drop(drop, i, now) }

    reason: Reason = if @time - arrived >= @settings.timeout { :expired } else { :shed }
    drops.push(drop_oldest(edit @waiting, reason))
  }

  // The backlog has gone, in this call or an earlier one, so the next item begins a new one.
  if @waiting.is_empty() { @detector.end_overload() }
  drops
}

// Hands back every item, oldest first, as for a shutdown. The queue can still be used.
pub fn ShedQueue.drain(edit self) -> List<Drop<T>> {
  claim are_dropped_as(:drained, result, (old self).entries())
  claim @entries().is_empty() and @time == old @time and @settings == old @settings

  drops = drop_all(edit @waiting)
  @waiting.shrink()
  drops
}

// Drains the queue and uses it up. A queue of `must finish` items has to end this way.
pub fn ShedQueue.close(take self) -> List<Drop<T>> {
  claim are_dropped_as(:drained, result, (old self).entries())

  drops = drop_all(edit @waiting)
  ShedQueue { waiting, .. } = take self
  waiting.close()
  drops
}

fn drop_oldest<T: Owned + Any>(edit waiting: Line<T>, reason: Reason) -> Drop<T> {
  require not waiting.is_empty()

  // The package's own proofs pass without this, but a user's can't show that `expire`'s loop ends.
  // test/user.sh checks that.
  claim waiting.size() < (old waiting).size()

  Entry { item, .. } = waiting.remove_first()
  Drop { item, reason }
}

// Adds the `count` oldest items to `drops`. It takes a count because a loop over a range plainly
// ends, whereas a user's `must terminate` may find no proof that a `while` does.
fn drop_many<T: Owned + Any>(
  edit waiting: Line<T>,
  count: Size,
  reason: Reason,
  edit drops: List<Drop<T>>,
) {
  spec earlier = (old drops).size

  require count <= waiting.size()
  claim drops.size == earlier + count and identical(drops[..earlier], old drops)
  claim are_dropped_as(reason, drops[earlier..], (old waiting).entries()[..count])
  claim identical(waiting.entries(), (old waiting).entries()[count..])
  claim waiting.receipts == (old waiting).receipts[count..]
  claim waiting.remembers_receipts_of(old waiting)

  for done in 0..count {
    // The earlier drops are untouched, and the items that have left the front follow them.
    invariant drops.size == earlier + done and identical(drops[..earlier], old drops)
    invariant are_dropped_as(reason, drops[earlier..], (old waiting).entries()[..done])
    invariant identical(waiting.entries(), (old waiting).entries()[done..])
    invariant waiting.receipts == (old waiting).receipts[done..]

    drops.push(drop_oldest(edit waiting, reason))
  }
}

fn drop_all<T: Owned + Any>(edit waiting: Line<T>) -> List<Drop<T>> {
  claim are_dropped_as(:drained, result, (old waiting).entries())
  claim waiting.is_empty() and waiting.remembers_receipts_of(old waiting)

  var drops = List<Drop<T>>()
  drop_many(edit waiting, waiting.size(), :drained, edit drops)
  drops
}

// The claims above are written in terms of these definitions, which are never compiled.

pub spec fn Settings.are_valid(self) -> Bool {
  @capacity >= 1 and @target >= 0s and @interval > 0s and 0s < @overload_timeout <= @timeout
}

// What's waiting, from the first that was accepted to the last.
pub spec fn ShedQueue.entries(self) -> List<Entry<T>> { @waiting.entries() }

// The receipt for each of those entries. One that was added by `push` has a receipt that nobody
// holds.
pub spec fn ShedQueue.receipts(self) -> List<Receipt> { @waiting.receipts }

// True of every receipt that this queue has given, and of none that it will give.
pub spec fn ShedQueue.has_given(self, receipt: Receipt) -> Bool { @waiting.has_given(receipt) }

// If items are waiting, their oldest wait has been above the target since this time plus the
// target.
pub spec fn ShedQueue.backlog_start(self) -> MonotonicTime? {
  oldest = try @entries().first()
  if @time - oldest.arrived <= @settings.target { oldest.arrived } else { @detector.backlog_start }
}

// The time that a call at `now` is taken to have.
pub spec fn ShedQueue.time_at(self, now: MonotonicTime) -> MonotonicTime {
  if @entries().is_empty() { now } else { max(@time, now) }
}

// Whether a call at `now` would find the queue overloaded, before it drops anything.
pub spec fn ShedQueue.is_overloaded_at(self, now: MonotonicTime) -> Bool {
  start = @backlog_start() else return false
  @detector.is_overloaded or @time_at(now) - start - @settings.target > @settings.interval
}

pub spec fn ShedQueue.timeout_at(self, now: MonotonicTime) -> Duration {
  if @is_overloaded_at(now) { @settings.overload_timeout } else { @settings.timeout }
}

// How many items would be stale by `now`.
pub spec fn ShedQueue.stale_count(self, now: MonotonicTime) -> Int {
  first_fresh = @entries().find_where(entry => @time_at(now) - entry.arrived < @timeout_at(now))
  first_fresh else @entries().size
}

// Whether `drops` are all the items that are stale by `now`, oldest first.
pub spec fn ShedQueue.are_stale_drops(self, drops: [Drop<T>], now: MonotonicTime) -> Bool {
  drops.size == @stale_count(now) and every i, drop in drops { @is_stale_drop(drop, i, now) }
}

// Whether this queue and `drops` are what pushing `item` to the queue `before` has to leave.
pub spec fn ShedQueue.is_after_push(
  self,
  before: ShedQueue<T>,
  item: T,
  now: MonotonicTime,
  drops: [Drop<T>],
) -> Bool {
  stale = before.stale_count(now)
  fresh = before.entries()[stale..]
  fresh_receipts = before.receipts()[stale..]
  entry = Entry { item, arrived: before.time_at(now) }
  receipt = @receipts().last() else return false

  @time == before.time_at(now)
    and @settings == before.settings
    and drops.size >= stale
    and before.are_stale_drops(drops[..stale], now)
    and @is_overloaded() == (before.is_overloaded_at(now) and not fresh.is_empty())
    and if fresh.size < @settings.capacity {
      drops.size == stale
        and identical(@entries(), fresh + [entry])
        and @receipts() == fresh_receipts + [receipt]
        and not before.has_given(receipt)
    } else if @is_overloaded() {
      identical(drops[stale..], [Drop { item: fresh[0].item, reason: :displaced }])
        and identical(@entries(), fresh[1..] + [entry])
        and @receipts() == fresh_receipts[1..] + [receipt]
        and not before.has_given(receipt)
    } else {
      identical(drops[stale..], [Drop { item, reason: :refused }])
        and identical(@entries(), fresh)
        and @receipts() == fresh_receipts
    }
}

// Whether `drop` is the item at `index`, which is stale, with the true reason.
spec fn ShedQueue.is_stale_drop(self, drop: Drop<T>, index: Int, now: MonotonicTime) -> Bool {
  entry = @entries().get(index) else return false
  waited = @time_at(now) - entry.arrived
  identical(drop.item, entry.item) and match drop.reason {
    :expired => waited >= @settings.timeout
    :shed => @is_overloaded_at(now) and @settings.overload_timeout <= waited < @settings.timeout
    :refused | :displaced | :drained | :withdrawn => false
  }
}

spec fn are_dropped_as<T: Owned + Any>(
  reason: Reason,
  drops: [Drop<T>],
  entries: [Entry<T>],
) -> Bool {
  drops.size == entries.size and every i, drop in drops {
    identical(drop.item, entries[i].item) and drop.reason == reason
  }
}

spec fn is_in_arrival_order<T: Owned + Any>(entries: [Entry<T>]) -> Bool {
  every j in 0..entries.size {
    every i in 0..j { entries[i].arrived <= entries[j].arrived }
  }
}
