// Shares one queue among tasks, as a server would.
import shedqueue { Drop, Receipt, Settings, ShedQueue }
import tasks

const settings = Settings {
  capacity: 6,
  target: 2ms,
  interval: 10ms,
  timeout: 30ms,
  overload_timeout: 8ms,
}

// Records each item that comes back, whichever way it does.
type Desk { queue: ShedQueue<Int>, returned: List<Int> = [] }

shared port Inbox = Desk { submit, submit_with_receipt, withdraw, resize, serve, finish }

fn Desk.record(edit self, drops: [Drop<Int>]) { @returned.extend(drops.map(drop => drop.item)) }

fn Desk.submit(edit self, id: Int, now: MonotonicTime) { @record(@queue.push(id, now)) }

fn Desk.submit_with_receipt(edit self, id: Int, now: MonotonicTime) -> Receipt? {
  (receipt, drops) = @queue.push_with_receipt(id, now)
  @record(drops)
  receipt
}

// Returns the items that came back as withdrawn.
fn Desk.withdraw(edit self, receipt: Receipt, now: MonotonicTime) -> List<Int> {
  drops = @queue.withdraw(receipt, now)
  @record(drops)
  drops.filter(drop => drop.reason is :withdrawn).map(drop => drop.item)
}

// Returns how many items are left waiting, or none if the change fails.
fn Desk.resize(edit self, capacity: Int, now: MonotonicTime) -> Int? {
  drops = @queue.set_capacity(capacity, now) catch _ { return none }
  @record(drops)
  @queue.size()
}

fn Desk.serve(edit self, now: MonotonicTime) {
  (next, drops) = @queue.pop(now)
  @record(drops)
  if next is some(id) { @returned.push(id) }
}

fn Desk.finish(edit self) -> List<Int> {
  @record(@queue.drain())
  @returned.sorted()
}

// Reads the clock, and then pauses. Other tasks run meanwhile, so the queue is given times that are
// out of order.
fn time_before(pause: Duration) -> MonotonicTime {
  now = Clock.monotonic()
  _ = tasks.sleep(pause)
  now
}

test "with four producers and two workers at once, every item comes back exactly once" {
  simulate(() => with Inbox = Desk { queue: ShedQueue.new(settings) } {
    _ = tasks.all(
      () => tasks.map_index(4, producer => {
        for n in 0..20 {
          Inbox.submit(producer * 20 + n, time_before((producer + 1) * 1ms))
        }
      }),
      () => tasks.map_index(2, _ => {
        for _ in 0..15 { Inbox.serve(time_before(5ms)) }
      }),
    )

    expect Inbox.finish() == List.filled_by(80, id => id)
  })
}

// Hands copies of an item's receipt to two tasks, which both hang up. Returns whether either won.
fn submit_and_hang_up(id: Int) -> Bool {
  receipt = Inbox.submit_with_receipt(id, time_before(1ms)) else return false
  withdrawn = tasks.map_index(2, _ => Inbox.withdraw(receipt, time_before(id % 4 * 1ms))).join([])
  expect withdrawn == [] or withdrawn == [id]
  withdrawn == [id]
}

test "hang-ups race with delivery and with each other, and every item comes back exactly once" {
  simulate(() => with Inbox = Desk { queue: ShedQueue.new(settings) } {
    (withdrawals, _) = tasks.all(
      () => tasks.map_index(4, client => {
        List.filled_by(20, n => submit_and_hang_up(client * 20 + n))
      }),
      () => tasks.map_index(2, _ => {
        for _ in 0..15 { Inbox.serve(time_before(3ms)) }
      }),
    )

    expect Inbox.finish() == List.filled_by(80, id => id)
    expect Set.of(withdrawals.join([])) == Set.of([false, true])
  })
}

test "changes of capacity race with hang-ups and delivery, and every item comes back exactly once" {
  simulate(() => with Inbox = Desk { queue: ShedQueue.new(settings) } {
    _ = tasks.all(
      () => tasks.map_index(4, client => {
        for n in 0..20 { _ = submit_and_hang_up(client * 20 + n) }
      }),
      () => tasks.map_index(2, _ => {
        for _ in 0..15 { Inbox.serve(time_before(3ms)) }
      }),
      () => tasks.map_index(2, manager => {
        for n in 0..15 {
          capacity = 1 + (manager + n) % 4
          expect Inbox.resize(capacity, time_before(2ms)) is some(size) and size <= capacity
          expect Inbox.resize(0, Clock.monotonic()) is none
        }
      }),
    )

    expect Inbox.finish() == List.filled_by(80, id => id)
  })
}
