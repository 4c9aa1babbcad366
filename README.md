# shedqueue

This Stet package is a queue for work that can arrive faster than it's done, such as a server's
requests or a camera's frames. It absorbs a brief burst, and serves it in arrival order. If the
backlog doesn't clear, it serves the newest items first and drops the old ones sooner, so that some
work is still done promptly. It hands back every item that it drops, so that you can answer it.

The queue holds any type that owns its data. It never waits or reads a clock, so you give it the
time with each call.

## Getting started
Make a project, and add the package to it:

```sh
stet new my_server tool empty
cd my_server
stet add PATH_TO_THIS_FOLDER local/shedqueue
```

Put this in src/main.stet. It queues three requests where there's room for two, serves one, and
shuts down.

```stet
import local/shedqueue { Drop, Settings, ShedQueue }

fn reject(drops: [Drop<Text>]) {
  for drop in drops { Console.print("503 for {drop.item}: {drop.reason}") }
}

fn main() {
  var queue = ShedQueue<Text>.new(Settings {
    capacity: 2,
    target: 5ms,             // It's overload if the oldest wait stays above this...
    interval: 100ms,         // ...for this long.
    timeout: 500ms,          // An item expires after this,
    overload_timeout: 20ms,  // or after this under overload.
  })

  for path in ["/a", "/b", "/c"] { reject(queue.push(path, Clock.monotonic())) }

  (next, drops) = queue.pop(Clock.monotonic())
  reject(drops)
  if next is some(path) { Console.print("200 for {path}") }

  reject(queue.close())
}
```

Then `stet run` prints:

```text
503 for /c: refused
200 for /a
503 for /b: drained
```

To see more, run `stet run demo/main.stet` in this folder, which takes a simulated server through a
burst and an overload. tests/tasks.tests shows how to share a queue among tasks.

## The calls
| Call | What it does |
|-|-|
| `new(settings)` | Makes an empty queue, or fails with a `SettingsError` that names the bad setting. |
| `push(item, now)` | Adds an item, and returns the drops. |
| `pop(now)` | Returns the next item, if there is one, and the drops. |
| `expire(now)` | Only returns the drops. |
| `drain()`, `close()` | Hand back all that's waiting. `close` also uses the queue up. |
| `push_with_receipt(item, now)` | Does what `push` does, and also returns a `Receipt`, or none if the item was refused. |
| `withdraw(receipt, now)` | Takes that item back out, if it's still waiting, and returns the drops. |
| `set_capacity(capacity, now)` | Changes the capacity at once, and returns the drops. |
| `size()`, `oldest_wait()`, `is_overloaded()`, `is_waiting(receipt)` | Describe the queue as the last call left it. |

## How it behaves
### Overload
Overload starts once the oldest item's wait has stayed above `target` for a whole `interval`. An
empty queue counts as a wait of zero. From then until the queue is empty, `pop` returns the newest
item. Keep `target` well below `timeout`, or items expire before their wait can show overload.

### Drops
An item is *stale* once it has waited for `timeout`, or under overload for `overload_timeout`. Until
then it's *fresh*. Every call that takes a time begins by dropping the stale items. They're noticed
only during calls, so call `expire` from a timer if the others may stop.

If a push then finds the queue full, it drops the item that would have been served last. That's the
newcomer, or under overload the oldest.

A call returns the drops that it makes, oldest first, except that a withdrawn item comes last. Each
has its item and a reason:

| Reason | The item |
|-|-|
| `expired` | waited for `timeout` or longer |
| `shed` | waited for `overload_timeout` or longer, but less than `timeout`, and the queue was overloaded |
| `refused` | arrived at a full queue that wasn't overloaded, and was never accepted |
| `displaced` | was the oldest in a full, overloaded queue when another arrived, or was among the oldest when `set_capacity` left too little room |
| `drained` | was still waiting at `drain` or `close` |
| `withdrawn` | was still waiting, and fresh, when `withdraw` was given its receipt |

**Answering the drops is up to you, and so is calling `close`.** `queue.pop(now).0` loses that
call's drops with no warning, and a queue that just goes out of scope hands back nothing. To have
the compiler refuse both, declare your items as `must finish`.

`drain` and `close` take no time, so they report even an item that's past its timeout as `drained`.
**If you move items to a new queue, call `expire` first,** or that queue may deliver them as fresh.

### Time
Give every call a time from the same clock. If the queue is empty when a call begins, it takes that
call's time as given, even an earlier one. While items are waiting, an earlier time counts as the
queue's current one, so tasks may read the clock in one order and call in another.

If an item is pushed with a time that's far ahead, or the clock is set back while items are waiting,
**nothing goes stale and overload can't start until the queue empties or the clock catches up.** So
an item can be delivered though your clock says that it's stale. A busy queue may never empty by
itself, but **`drain` cures it**. `Clock.monotonic()` is safe from this.

## When overload doesn't show
**`is_overloaded()` can stay false while nothing is served.** Overload ends when the queue empties,
even by shedding, so one call can find it, shed everything and end it. With the timings above, no
pops and a push every 20ms, that happens every time. A full queue then goes on refusing new items,
where an overloaded one would let them displace the old.

- **Make `overload_timeout` longer than the longest gap between accepted items,** so that the newest
  outlasts the shedding. A full queue accepts none until a pop makes room, so allow for the time
  that your work takes too. With a camera frame every 33ms, work that takes 100ms and a capacity of
  2, 20ms refuses 450 new frames in a minute, and 110ms refuses one. To keep overload showing even
  if nothing is popped, at any capacity, go above `target + interval` plus the longest gap between
  pushes. `timeout` has to be at least as long. The price is that older items may be served under
  overload.
- **Have a health check count the `shed` drops too,** since each shows that there was overload.
  Count the `expired` ones as well, since an item can time out before any call sheds it.

## When the items are large
**One call can hand back all that's waiting,** even a `push`. If a server's shared queue returns
those drops to the request that called, they count toward its memory limit. 300 stale frames of 1 MB
pass a limit of 256 MiB, so the request is stopped, and none of them is ever answered.

So **deal with the drops inside the shared port's method,** which a request's limit can't stop. It
can't wait either, so have it record each drop's answer for whoever is waiting, and return only
something small. Do that in every method that gets drops. tests/large_drops.tests shows both ways.

## When a client hangs up
Ask for a receipt when you push its request, and withdraw the request with that. This example uses
an empty queue, and the `reject` from above:

```stet
(receipt, refusals) = queue.push_with_receipt("/slow", Clock.monotonic())
reject(refusals)

// Later, the client hangs up.
if receipt is some(held) {
  for drop in queue.withdraw(held, Clock.monotonic()) {
    // The other drops are stale, and still need their answers.
    if drop.reason is :withdrawn { Console.print("{drop.item} hung up") } else { reject([drop]) }
  }
}
```

That prints `/slow hung up`, and its place is free at once.

- If your item is stale, it comes back as `expired` or `shed`. If it has already left, that's no
  error, and the call does just what `expire` does.
- A receipt stands for one push, however old it is, and even after a `drain`. You can copy it, hand
  it to another task and store it, though only within the running program. It isn't for a file or a
  database. Items with and without receipts can share a queue.
- **Keep each receipt with the queue that gave it.** Another queue, such as one that replaces a
  closed queue, treats it as one whose item has left, **unless it holds an item whose wait began in
  the same microsecond.** That happens if you push to two queues with one reading of the clock. The
  other queue may then say that the item is waiting, and hand back its own as `withdrawn`, even one
  that was pushed without a receipt.

## When the number of workers changes
Change the capacity of the queue that you have. In this example, `workers` is their new number:

```stet
drops = queue.set_capacity(2 * workers, Clock.monotonic()) catch _ {
  // It only fails if there are no workers. Then nobody will serve what's waiting, so answer it now.
  queue.drain()
}

reject(drops)
```

- The items that stay keep their order, their waits and their receipts. The new capacity neither
  starts nor ends overload, and `queue.settings` shows it. The other settings stay fixed. It's no
  error to give the same capacity, and that does just what `expire` does.
- **If more fresh items are waiting than fit, the oldest come back as `displaced`,** with or without
  overload, so that reason is then no sign of it. The queue is left exactly full. As when the oldest
  leave in any other way, the interval starts again if that brings the oldest wait within `target`.
  Otherwise the interval goes on.
- A capacity below 1 fails with `no_capacity` and does nothing, so the old one still applies, and
  the call's time isn't noted. **Catch that failure,** or it can end your program with requests
  still waiting.

## What's proved
These hold for any valid settings and any series of calls, including withdrawals and changes of
capacity.

- Only fresh items are delivered, even by the call that detects an overload. `pop` delivers one
  whenever one is waiting.
- Every item that's pushed is still waiting, or has come back exactly once: delivered, or dropped
  for the reason that the table gives. Nothing is dropped otherwise.
- `size()` is the number of items that were pushed and haven't come back, and never passes the
  latest capacity. `oldest_wait()` is how long the oldest of them had waited at the last call.
- Accepted items leave in arrival order, whether they're delivered or dropped. The exceptions are a
  withdrawn item, and that under overload `pop` delivers the newest.
- Overload starts only once the oldest wait has stayed above `target` for a whole `interval`. The
  next call that gives the queue the time then detects it. It ends exactly when the queue empties,
  which may be in that same call. An item's wait counts until it leaves, even past its timeout.
- Once the queue is empty, no time that you gave before affects a later item.
- `push_with_receipt` gives a receipt unless it refuses the item. `is_waiting` is then true until
  the item comes back, and never again.
- If a receipt's item is waiting, `withdraw` hands it back, as `withdrawn` if it's fresh. In the
  queue that gave it, a receipt never withdraws another item, even after a drain.
- A receipt from any queue never withdraws an item whose wait began at a different time from its own
  item's, and `is_waiting` never takes such an item for its own.
- `set_capacity` never restarts an item's wait, never makes a receipt stand for another item, and
  changes no other setting. If too many fresh items are waiting, it displaces the oldest until the
  rest fit.
- Given a capacity below 1, `set_capacity` fails with `no_capacity`, and leaves the queue exactly as
  it was. It accepts any other.
- `new` accepts any settings whose capacity is at least 1, whose target isn't negative, whose other
  durations are more than zero, and whose `overload_timeout` is at most `timeout`. It refuses all
  others, with the error for a setting that's really bad.
- Every call returns, with no panic.

shedqueue.stet says exactly what each call does. proved.stet states the rules again for a whole
series of calls, by a caller's own record of when it pushed each item.

### Where the proofs stop
- They measure waits by the queue's own time, and nothing checks that it's true (see "Time").
- They allow the mix-up between two queues' receipts that "When a client hangs up" describes.
- They end when a call returns, so they don't cover what you do with its drops.
- They're checked only with simple items: integers, or a record of a number and a time. The queue
  never looks inside an item.
- They rely on the claims of Stet's `List`, and on memory not running out.
- They say nothing of how long a call takes, or how much memory it uses.

## What's only tested
- **A call takes amortised constant time.** An item enters a linked list once and leaves it once,
  though one call may drop many. tests/cost.tests repeats each call on a backlog of two million:
  with and without overload, with the queue full, and while items go stale a few at a time. It also
  withdraws such a backlog in a shuffled order, and then repeats the other calls, and it changes the
  capacity a million times with a million items waiting. Work that's proportional to the backlog
  fails those tests, but work that grows slowly, such as by its logarithm, wouldn't. bench/main.stet
  took 18 to 30 ns a call on one machine, with backlogs from ten items to ten million.
- **Memory stays in proportion to the most items that have waited at once.** It's taken as items
  arrive, and kept for reuse until `drain` or `close`. So a huge capacity reserves nothing, whether
  it's given to `new` or to `set_capacity`, and a lower one frees nothing. Ten million pushes and
  withdrawals run within 1 MiB. After 2^63 pushes, which would take centuries, the queue stops
  reusing memory so that its receipts stay unique.
- The queue agrees with a slow model that takes the minimum over every recorded wait.
- Items may be optional or impossible to copy, and several tasks can share a queue.
- The advice on choosing `overload_timeout` (tests/health.tests) and on large items works.
- Each `SettingsError`'s message names its setting, and says what it may be.
- The compiler refuses to copy a queue, to change its fields, to make up a receipt, to ignore a
  call's whole result, or to lose a `must finish` item (test/misuse.sh).
- A program with `must not panic` and `must terminate` can use the package (test/user.sh).
- The examples here print what they say, and answer every request (test/readme.sh).
