// Shares one queue among tasks, as a server would.
import shedqueue { Drop, Settings, ShedQueue }
import tasks

// Records each item that comes back, whichever way it does.
type Desk { queue: ShedQueue<Int>, returned: List<Int> = [] }

shared port Inbox = Desk { submit, serve, finish }

fn Desk.record(edit self, drops: [Drop<Int>]) { @returned.extend(drops.map(drop => drop.item)) }

fn Desk.submit(edit self, id: Int, now: MonotonicTime) { @record(@queue.push(id, now)) }

fn Desk.serve(edit self, now: MonotonicTime) {
  (next, drops) = @queue.pop(now)
  @record(drops)
  if next is some(id) { @returned.push(id) }
}

fn Desk.finish(edit self) -> List<Int> {
  @record(@queue.drain())
  @returned.sorted()
}

// Other tasks run during the pause, so the queue is given times that are out of order.
fn stale_time(pause: Duration) -> MonotonicTime {
  now = Clock.monotonic()
  _ = tasks.sleep(pause)
  now
}

test "with four producers and two workers at once, every item comes back exactly once" {
  settings = Settings {
    capacity: 6,
    target: 2ms,
    interval: 10ms,
    timeout: 30ms,
    overload_timeout: 8ms,
  }

  simulate(() => with Inbox = Desk { queue: ShedQueue.new(settings) } {
    _ = tasks.all(
      () => tasks.map_index(4, producer => {
        for n in 0..20 {
          Inbox.submit(producer * 20 + n, stale_time((producer + 1) * 1ms))
        }
      }),
      () => tasks.map_index(2, _ => {
        for _ in 0..15 { Inbox.serve(stale_time(5ms)) }
      }),
    )

    expect Inbox.finish() == List.filled_by(80, id => id)
  })
}
