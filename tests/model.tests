// Compares the queue with a slow model that's written from the words of SPEC.md, README.md and
// NOTES.md. It goes through every microsecond, records the oldest wait in each, and takes an
// interval's minimum.
import random
import shedqueue { Drop, Reason, Receipt, Settings, ShedQueue }

// These are all small, so that a few steps reach overload, a full queue and each boundary.
type Limits { capacity: Int, target: Int, interval: Int, timeout: Int, overload_timeout: Int }

data Waiter { id: Int, arrived: Int }

type Model {
  limits: Limits,
  now: Int = 0,
  waiters: List<Waiter> = [],
  // For each microsecond so far, the lowest that the oldest wait was during it.
  lowest_waits: List<Int> = [0],
  is_overloaded: Bool = false,
  drops: List<Drop<Int>> = [],
}

fn Model.oldest_wait(self) -> Int { @waiters.map(waiter => @now - waiter.arrived).max() else 0 }

fn Model.observe(edit self) {
  @lowest_waits[@now] = min(@lowest_waits[@now], @oldest_wait())
  if @waiters.is_empty() { @is_overloaded = false }
}

fn Model.pass_time(edit self, until: Int) {
  // An empty queue takes the time as given, and has no past but that of being empty.
  if @waiters.is_empty() {
    @now = until
    @lowest_waits = List.filled(until + 1, 0)
  }

  while @now < until {
    @now += 1
    @lowest_waits.push(@oldest_wait())
    start = @now - @limits.interval
    if start >= 0 and @lowest_waits[start..].min() is some(lowest) and lowest > @limits.target {
      @is_overloaded = true
    }
  }
}

fn Model.drop(edit self, id: Int, reason: Reason) {
  @waiters.retain(waiter => waiter.id != id)
  @drops.push(Drop { item: id, reason })
}

fn Model.expire(edit self) {
  for waiter in copy @waiters {
    waited = @now - waiter.arrived
    if waited >= @limits.timeout {
      @drop(waiter.id, :expired)
    } else if @is_overloaded and waited >= @limits.overload_timeout {
      @drop(waiter.id, :shed)
    }
  }

  @observe()
}

fn Model.push(edit self, id: Int) {
  @expire()
  @waiters.push(Waiter { id, arrived: @now })
  if @waiters.size > @limits.capacity {
    if @is_overloaded { @drop(@waiters[0].id, :displaced) } else { @drop(id, :refused) }
  }

  @observe()
}

fn Model.pop(edit self) -> Int? {
  @expire()
  if @waiters.is_empty() { return none }
  waiter = @waiters.remove(if @is_overloaded { @waiters.size - 1 } else { 0 })
  @observe()
  waiter.id
}

fn Model.is_waiting(self, id: Int) -> Bool { @waiters.any(waiter => waiter.id == id) }

fn Model.withdraw(edit self, id: Int) {
  @expire()
  if @is_waiting(id) { @drop(id, :withdrawn) }
  @observe()
}

fn Model.set_capacity(edit self, capacity: Int) {
  @expire()
  @limits.capacity = capacity
  staying = @waiters.last_items(capacity).map(waiter => waiter.id)
  for waiter in copy @waiters {
    if not staying.has(waiter.id) { @drop(waiter.id, :displaced) }
  }

  @observe()
}

fn Model.drain(edit self) {
  for waiter in copy @waiters { @drop(waiter.id, :drained) }
  @observe()
}

// A withdrawal says how many receipts to count back from the latest, and stops at the first.
type Call = push | push_with_receipt | pop | withdraw(Int) | set_capacity(Int) | expire | drain

// The clock moves by `step`, which may be backwards, and then the call is made.
data Step { step: Int, call: Call }

// Takes the steps in both the queue and the model, and returns the reasons that came up.
fn compare(limits: Limits, steps: [Step]) -> Set<Reason> {
  var model = Model { limits }, clock = 0, reasons = Set<Reason>()
  var receipts = List<(Int, Receipt)>()
  var queue = ShedQueue<Int>.new(Settings {
    capacity: limits.capacity,
    target: limits.target * 1us,
    interval: limits.interval * 1us,
    timeout: limits.timeout * 1us,
    overload_timeout: limits.overload_timeout * 1us,
  })

  for id, Step { step, call } in steps {
    if call is :withdraw(_) and receipts.is_empty() { continue }
    if call is not :drain { clock = max(clock + step, 0) }
    is_bad = call is :set_capacity(capacity) and capacity < 1
    if call is not :drain and not is_bad { model.pass_time(clock) }

    now = MonotonicTime.distant_past() + clock * 1us
    drops = match call {
      :push => {
        model.push(id)
        queue.push(id, now)
      }
      :push_with_receipt => {
        model.push(id)
        (given, dropped) = queue.push_with_receipt(id, now)
        expect (given is not none) == model.is_waiting(id)
        if given is some(receipt) { receipts.push((id, receipt)) }
        dropped
      }
      :withdraw(back) => {
        (owner, receipt) = receipts[max(receipts.size - 1 - back, 0)]
        model.withdraw(owner)
        queue.withdraw(receipt, now)
      }
      :pop => {
        (item, dropped) = queue.pop(now)
        expect item == model.pop()
        dropped
      }
      :set_capacity(capacity) if is_bad => {
        expect queue.set_capacity(capacity, now) fails :no_capacity
        []
      }
      :set_capacity(capacity) => {
        model.set_capacity(capacity)
        queue.set_capacity(capacity, now)
      }
      :expire => {
        model.expire()
        queue.expire(now)
      }
      :drain => {
        model.drain()
        queue.drain()
      }
    }

    expect drops == replace(edit model.drops, [])
    expect queue.size() == model.waiters.size and queue.is_overloaded() == model.is_overloaded
    expect queue.oldest_wait() == model.oldest_wait() * 1us
    expect queue.settings.capacity == model.limits.capacity
    for (owner, receipt) in receipts { expect queue.is_waiting(receipt) == model.is_waiting(owner) }
    reasons.extend(drops.map(drop => drop.reason))
  }

  expect queue.close().map(drop => drop.item) == model.waiters.map(waiter => waiter.id)
  reasons
}

// A run whose load changes every 50 steps, between idle and twice what's served.
fn compare_long_run(seed: u64, has_receipts: Bool, is_resized: Bool = false) -> Set<Reason> {
  var rng = random.new(seed), steps = List<Step>()
  timeout = 1 + rng.below(30)
  limits = Limits {
    capacity: 1 + rng.below(8),
    target: rng.below(6),
    interval: 1 + rng.below(10),
    timeout,
    overload_timeout: 1 + rng.below(timeout),
  }

  for _ in 0..8 {
    push_percent = 20 + rng.below(50)
    for _ in 0..50 {
      step = if rng.below(20) == 0 { rng.below(30) - 10 } else { rng.below(3) }
      call: Call = match rng.below(100) {
        roll if roll < push_percent => :push
        90..=98 => :expire
        99 => :drain
        else => :pop
      }

      if has_receipts and rng.below(4) == 0 {
        steps.push(Step { step, call: :withdraw(rng.below(2 * limits.capacity)) })
      }

      if is_resized and rng.below(8) == 0 {
        steps.push(Step { step, call: :set_capacity(rng.below(12) - 1) })
      }

      wants_receipt = has_receipts and call is :push and rng.below(4) != 0
      steps.push(Step { step, call: if wants_receipt { :push_with_receipt } else { call } })
    }
  }

  compare(limits, steps)
}

test "the queue agrees with the model over long runs" (seed: u64) {
  _ = compare_long_run(seed, has_receipts: each(false, true), is_resized: each(false, true))
}

test "the long runs against the model reach every reason for a drop" {
  var reasons = Set<Reason>()
  for seed in 0..100 {
    reasons.add_all(compare_long_run(u64(seed), has_receipts: true))
  }

  expect reasons == Set.of(Reason.all)
}

// Tries every run of five of these calls, each after every one of these moves of the clock.
fn compare_every_run(limits: Limits, calls: [Call], moves: [Int]) {
  choices = calls.flat_map(call => moves.map(step => Step { step, call }))
  for run in 0..choices.size.pow(5) {
    _ = compare(limits, List.filled_by(5, i => choices[run / choices.size.pow(i) % choices.size]))
  }
}

test "the queue agrees with the model on every run of five calls" {
  limits = Limits { capacity: 2, target: each(0, 1), interval: 1, timeout: 4, overload_timeout: 3 }
  compare_every_run(limits, [:push, :pop], [-1, 0, 1, 2])
}

test "the queue agrees with the model on every run of five calls with withdrawals" {
  limits = Limits { capacity: 3, target: each(0, 1), interval: 1, timeout: 4, overload_timeout: 3 }
  compare_every_run(limits, [:push_with_receipt, :pop, :withdraw(0), :withdraw(1)], [0, 1, 2])
}

test "the queue agrees with the model on every run of five calls with changes of capacity" {
  limits = Limits { capacity: 2, target: each(0, 1), interval: 1, timeout: 4, overload_timeout: 3 }
  calls: List<Call> = [:push_with_receipt, :pop, :set_capacity(each(0, 1)), :set_capacity(3)]
  compare_every_run(limits, calls, [0, 1, 2])
}

test "the queue agrees with the model on every run of five calls whose times go back and forth" {
  limits = Limits { capacity: 2, target: each(0, 1), interval: 1, timeout: 4, overload_timeout: 3 }
  compare_every_run(limits, [:push_with_receipt, :pop, :withdraw(1), :drain], [-5, 2, 5])
}
