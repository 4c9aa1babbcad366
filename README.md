# shedqueue

A queue that absorbs brief bursts in arrival order, switches to newest first under standing
overload, and hands back every item that it drops. It holds any type that owns its data, such as a
server's requests or a camera's frames, and never reads a clock or waits.

Add it to a project with `stet add PATH_TO_THIS_FOLDER local/shedqueue`.

```stet
import local/shedqueue { Drop, Settings, ShedQueue }

fn reject(drops: [Drop<Text>]) {
  for drop in drops { Console.print("503 for {drop.item}: {drop.reason}") }
}

fn main() {
  var queue = ShedQueue<Text>.new(Settings {
    capacity: 2,
    target: 5ms,             // It's overload if the oldest wait stays above this...
    interval: 100ms,         // ...for this long.
    timeout: 500ms,          // An item expires after this,
    overload_timeout: 20ms,  // or after this under overload.
  })

  for path in ["/a", "/b", "/c"] { reject(queue.push(path, Clock.monotonic())) }

  (next, drops) = queue.pop(Clock.monotonic())
  reject(drops)
  if next is some(path) { Console.print("200 for {path}") }

  reject(queue.close())
}
```

That prints `503 for /c: refused`, `200 for /a` and `503 for /b: drained`. demo/main.stet takes a
simulated server through a burst and an overload, and tests/tasks.tests shares a queue among tasks.

| Call | What it does |
|-|-|
| `new(settings)` | Makes an empty queue, or fails with a `SettingsError` that names the bad setting. |
| `push(item, now)` | Adds an item, and returns the drops. |
| `push_with_receipt(item, now)` | Does the same, and also returns a `Receipt`, or none if the item was refused. |
| `withdraw(receipt, now)` | Takes that item back out, if it's still waiting, and returns the drops. |
| `pop(now)` | Returns the next item, if there is one, and the drops. |
| `set_capacity(capacity, now)` | Changes the capacity at once, and returns the drops. Fails with `no_capacity` if it's below 1. |
| `expire(now)` | Only returns the drops. Expiry is noticed only during calls, so call this from a timer if the others may stop. |
| `drain()`, `close()` | Hand back all that's waiting. `close` also uses the queue up. A queue that just goes out of scope hands back nothing. |
| `size()`, `oldest_wait()`, `is_overloaded()`, `is_waiting(receipt)` | Describe the queue as the last call left it. |

## When a client hangs up
Ask for a receipt when you push its request, and withdraw the request with that. With the empty
queue and the `reject` from above:

```stet
(receipt, refusals) = queue.push_with_receipt("/slow", Clock.monotonic())
reject(refusals)

// Later, the client hangs up.
if receipt is some(held) {
  for drop in queue.withdraw(held, Clock.monotonic()) {
    // The other drops are stale, and still need their answers.
    if drop.reason is :withdrawn { Console.print("{drop.item} hung up") } else { reject([drop]) }
  }
}
```

That prints `/slow hung up`, and its place is free at once.

- `withdraw` first drops the stale items, as `push` and `pop` do, so your item may come
  back as `expired` or `shed`. If it had already left, that first step is all that happens.
- A receipt stands for one push, however old it is, and even after a `drain`. You can copy it, store
  it and hand it to another task. Items with and without receipts can share a queue.
- A receipt never stands for an item whose wait began at a different time from its own item's. So
  another queue, such as one that replaces a closed queue, treats it as one whose item has left,
  **unless it holds an item whose wait began in the same microsecond.** That happens if you push to
  two queues with one reading of the clock. The other queue may then say that the item is waiting,
  and hand back its own as `withdrawn`, even one that was pushed without a receipt. So if you run
  several queues, keep each receipt with the queue that gave it.

## When the number of workers changes
Change the capacity of the queue that you have. With `workers` as their new number:

```stet
drops = queue.set_capacity(2 * workers, Clock.monotonic()) catch _ {
  // It only fails if there are no workers. Then nobody will serve what's waiting, so answer it now.
  queue.drain()
}

reject(drops)
```

- It first drops the stale items, as `push` and `pop` do, even if the capacity is the same.
- The items that stay keep their order, their waits and their receipts. The new capacity neither
  starts nor ends overload, and `queue.settings` shows it. The other settings stay fixed.
- **If more items are left than fit, the oldest come back as `displaced`,** with or without overload.
  The queue is then exactly full. As when the oldest leave in any other way, the interval starts
  again if that brings the oldest wait within `target`. Otherwise the interval goes on.
- A capacity below 1 fails and does nothing, so the old one still applies, and its time isn't noted.
  **Catch that failure,** or it can end your program with requests still waiting.

## How it behaves
- **Overload** starts once the oldest item's wait has stayed above `target` for a whole `interval`.
  An empty queue counts as a wait of zero. From then until the queue is empty, `pop` returns the
  newest item, and `overload_timeout` applies to all that's waiting. Keep `target` well below
  `timeout`, or items expire before their wait can show overload.
- **An item is *stale*** once it has waited for `timeout`, or under overload for `overload_timeout`.
  Until then it's *fresh*.
- **A full queue** first drops the stale items. If it's still full, it drops the item that it would
  have served last: the newcomer, or under overload the oldest.
- **Time.** If the queue is empty when a call begins, it takes that call's time as given, even an
  earlier one. While items are waiting, an earlier time counts as the queue's current one, so tasks
  may read the clock in one order and call in another. Give every call a time from the same clock.
  If an item is pushed with a time that's far ahead, or the clock is set back while items are
  waiting, **nothing expires and overload can't start until the queue empties or the clock catches
  up**. A busy queue may never empty by itself, but **`drain` cures it**. `Clock.monotonic()` is
  safe from this.
- **Drops** are returned by the call that makes them, oldest first, except that a withdrawn item
  comes last. Each has its item and a reason:

| Reason | The item |
|-|-|
| `expired` | waited for `timeout` or longer |
| `shed` | waited for `overload_timeout` or longer, but less than `timeout`, and the queue was overloaded |
| `refused` | arrived at a full queue that wasn't overloaded, and was never accepted |
| `displaced` | was the oldest in a full, overloaded queue when another arrived, or was among the oldest when `set_capacity` left too little room |
| `drained` | was still waiting at `drain` or `close` |
| `withdrawn` | was still waiting, and fresh, when `withdraw` was given its receipt |

## When overload doesn't show
**`is_overloaded()` can stay false while nothing is served.** Overload ends when the queue empties,
even by shedding, so one call can find it, shed everything and end it. With the timings above, no
pops and a push every 20ms, that happens every time. A full queue then goes on refusing new items,
where an overloaded one would let them displace the old.

- **Make `overload_timeout` longer than the longest gap between accepted items,** so that the newest
  outlasts the shedding. A full queue accepts none until a pop makes room, so allow for the time
  that your work takes too. With a camera frame every 33ms, work that takes 100ms and a capacity of
  2, 20ms refuses 450 new frames in a minute, and 110ms refuses one. To keep overload showing even
  if nothing is popped, at any capacity, go above `target + interval` plus the longest gap between
  pushes. `timeout` has to be at least as long. The price is that older items may be served under
  overload.
- **Have a health check count the `shed` drops too,** since each shows that there was overload.
  Count the `expired` ones as well, since an item can time out before any call sheds it.

## When the items are large
**One call can hand back all that's waiting,** even a `push`. If a server's shared queue returns
those drops to the request that called, they count toward its memory limit. 300 stale frames of 1 MB
pass a limit of 256 MiB, so the request is stopped, and none of them is ever answered.

So **deal with the drops inside the shared port's method,** which a request's limit can't stop. It
can't wait either, so have it record each drop's answer for whoever is waiting, and return only
something small. Do that in every method that gets drops. tests/large_drops.tests shows both ways.

## What's proved
These hold for any valid settings and any series of calls, including withdrawals and changes of
capacity.

- Only fresh items are delivered, even by the call that detects an overload. `pop` delivers one
  whenever one is waiting.
- Every item that's pushed is still waiting, or has come back exactly once: delivered, or dropped
  for the reason that the table gives. Nothing is dropped otherwise.
- `size()` is the number of items that were pushed and haven't come back, and never passes the
  latest capacity. `oldest_wait()` is how long the oldest of them had waited at the last call.
- Accepted items leave in arrival order, whether they're delivered or dropped. The exceptions are a
  withdrawn item, and that under overload `pop` delivers the newest.
- Overload starts only once the oldest wait has stayed above `target` for a whole `interval`. The
  next call that gives the queue the time then detects it. It ends exactly when the queue empties,
  which may be in that same call. An item's wait counts until it leaves, even past its timeout.
- Once the queue is empty, no time that you gave before affects a later item.
- `push_with_receipt` gives a receipt unless it refuses the item. `is_waiting` is then true until
  the item comes back, and never again.
- If a receipt's item is waiting, `withdraw` hands it back, as `withdrawn` if it's fresh. In the
  queue that gave it, a receipt never withdraws another item, even after a drain.
- A receipt from any queue never withdraws an item whose wait began at a different time from its own
  item's, and `is_waiting` never takes such an item for its own.
- `set_capacity` never restarts an item's wait, never makes a receipt stand for another item, and
  changes no other setting. If too many fresh items are waiting, it displaces the oldest until the
  rest fit.
- Given a capacity below 1, `set_capacity` fails with `no_capacity`, and leaves the queue exactly as
  it was. It accepts any other.
- `new` accepts any settings whose capacity is at least 1, whose target isn't negative, whose other
  durations are more than zero, and whose `overload_timeout` is at most `timeout`. It refuses all
  others, with the error for a setting that's really bad.
- Every call returns, with no panic.

shedqueue.stet says exactly what each call does. proved.stet states the rules again for a whole
series of calls, by a caller's own record of when it pushed each item.

### Where the proofs stop
- They measure waits by the latest time that the queue has been given since it was last empty, and
  nothing checks that it's true. While your clock is behind that time, waits don't grow. So an item
  can be delivered though your clock says that it has expired, and an overload can be missed.
- They don't stop another queue's receipt from withdrawing an item whose wait began at the same time
  as its own item's.
- They're checked only with simple items: integers, or a record of a number and a time. The queue
  never looks inside an item.
- They rely on the claims of Stet's `List`, and on memory not running out.
- They end when a call returns. Answering its drops is up to you, and so is calling `close`. For
  example, `queue.pop(now).0` loses that call's drops, with no warning. To have the compiler refuse
  that, declare your items as `must finish`.
- They say nothing of time or memory.

## What's only tested
- **Amortised constant time.** An item enters a linked list once and leaves it once, though one call may
  drop many. tests/cost.tests repeats each call on a backlog of two million: with and without
  overload, with the queue full, and while items expire or are shed a few at a time. It also
  withdraws such a backlog in a shuffled order, and then repeats the other calls, and it changes the
  capacity a million times with a million items waiting. Work that's proportional to the backlog
  fails those tests, but work that grows slowly, such as by its logarithm, wouldn't. bench/main.stet
  took 13 to 18 ns a call on one machine, with backlogs from ten items to ten million.
- **Memory** stays in proportion to the most items that have waited at once. Ten million pushes and
  withdrawals run within 1 MiB, and a huge capacity reserves nothing, whether it's given to `new` or
  to `set_capacity`. A lower one frees nothing. After 2^63 pushes, which would take centuries, the
  queue stops reusing memory so that its receipts stay unique.
- Items that are optional or can't be copied, and use from several tasks.
- The advice on choosing `overload_timeout` (tests/health.tests), and on large items.
- The wording of each `SettingsError`.
- Agreement with a slow model that takes the minimum over every recorded wait.
- That the compiler refuses to copy a queue, to change its fields, to make up a receipt, to ignore a
  call's whole result, or to lose a `must finish` item (test/misuse.sh).
- That a program with `must not panic` and `must terminate` can use it (test/user.sh).
- That the examples here print what they say, and answer every request (test/readme.sh).
