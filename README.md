# shedqueue

A queue that absorbs brief bursts in arrival order, switches to newest first under standing
overload, and hands back every item that it drops. It holds any type that owns its data, such as a
server's requests or a camera's frames, and never reads a clock or waits.

Add it to a project with `stet add PATH_TO_THIS_FOLDER local/shedqueue`.

```stet
import local/shedqueue { Drop, Settings, ShedQueue }

fn reject(drops: [Drop<Text>]) {
  for drop in drops { Console.print("503 for {drop.item}: {drop.reason}") }
}

fn main() {
  var queue = ShedQueue<Text>.new(Settings {
    capacity: 2,
    target: 5ms,             // It's overload if the oldest wait stays above this...
    interval: 100ms,         // ...for this long.
    timeout: 500ms,          // An item expires after this,
    overload_timeout: 20ms,  // or after this under overload.
  })

  for path in ["/a", "/b", "/c"] { reject(queue.push(path, Clock.monotonic())) }

  (next, drops) = queue.pop(Clock.monotonic())
  reject(drops)
  if next is some(path) { Console.print("200 for {path}") }

  reject(queue.close())
}
```

That prints `503 for /c: refused`, `200 for /a` and `503 for /b: drained`. demo/main.stet takes a
simulated server through a burst and an overload, and tests/tasks.tests shares a queue among tasks.

| Call | What it does |
|-|-|
| `new(settings)` | Makes an empty queue, or fails with a `SettingsError` that names the bad setting. |
| `push(item, now)` | Adds an item, and returns the drops. |
| `pop(now)` | Returns the next item, if there is one, and the drops. |
| `expire(now)` | Only returns the drops. Expiry is noticed only during calls, so call this from a timer if the others may stop. |
| `drain()`, `close()` | Hand back all that's waiting. `close` also uses the queue up. A queue that just goes out of scope hands back nothing. |
| `size()`, `oldest_wait()`, `is_overloaded()` | Describe the queue as the last call left it. |

## How it behaves
- **Overload** starts once the oldest item's wait has stayed above `target` for a whole `interval`.
  An empty queue counts as a wait of zero. From then until the queue is empty, `pop` returns the
  newest item, and `overload_timeout` applies to all that's waiting.
- **A full queue** first drops what has expired. If it's still full, it drops the item that it would
  have served last: the newcomer, or under overload the oldest.
- **A time that runs backwards** is taken to be the latest time that the queue has seen, so tasks
  may read the clock in one order and call in another. Give every call a time from the same clock.
- **Drops** are returned by the call that makes them, oldest first, each with its item and a reason:

| Reason | The item |
|-|-|
| `expired` | waited for `timeout` or longer |
| `shed` | waited for `overload_timeout` or longer, but less than `timeout`, and the queue was overloaded |
| `refused` | arrived at a full queue that wasn't overloaded, and was never accepted |
| `displaced` | was the oldest in a full, overloaded queue when another arrived |
| `drained` | was still waiting at `drain` or `close` |

## What's proved
- An item that has waited for the timeout in force is never delivered.
- Every item that's pushed is still waiting, or has come back exactly once: delivered, or dropped
  for the reason that the table gives. Nothing is dropped otherwise.
- `pop` delivers whenever an unexpired item is waiting: the oldest, or under overload the newest.
- Overload doesn't start within an interval of a moment when the oldest wait was within the target.
  It has started once the wait has stayed above the target for an interval, and it ends exactly when
  the queue empties.
- The queue never holds more than its capacity, and its calls always return, with no panic.

The claims are in shedqueue.stet and proved.stet, and are checked for items that are integers. The
queue never looks inside an item.

## What's only tested
Items that can't be copied, use from several tasks, and agreement with a slow model that takes the
minimum over every recorded wait.

Amortised constant time is only tested too. An item enters a deque once and leaves it once, though
one call may drop many. bench/main.stet took 17 to 18 ns a call on one machine, with backlogs from
ten items to ten million.
