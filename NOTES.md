# Notes

## Open questions about the spec
None.

## Rules that must always hold
1. I'm never given a stale item.
2. Every item that I push is still waiting, or comes back to me exactly once: delivered, or dropped
   with the true reason. So an item that I've withdrawn is never delivered.
3. Until overload is detected, my items leave in the order that they arrived.
4. A burst isn't taken for overload, and standing overload isn't missed: it starts exactly when the
   oldest wait has stayed above the target for a whole interval.
5. Under overload I get the newest item, and stale ones are shed, until the queue is empty.
6. The queue never holds more than its capacity, and drops nothing that's fresh while it has room.
7. A call takes constant time, plus a constant for each item that it hands back (amortised). That
   holds wherever a withdrawn item stood, and however many have been withdrawn.
8. A receipt withdraws its own item and never another from that queue, however old the receipt is,
   even after a drain or when times repeat. It always does so if the item is still waiting and
   fresh.
9. Memory stays in proportion to the most items that have waited at once.
10. Changing the capacity never restarts an item's wait, and never makes a receipt stand for another
    item.
11. A change of capacity that fails leaves the queue exactly as it was, including its time.
12. Once the queue is empty, no time that I gave before affects a later item.
13. A receipt from any queue never withdraws an item whose wait began at a different time from its
    own item's.

## Other rules
- An item's wait begins at the time that its push is taken to have. So one that's pushed to an empty
  queue with a time long past may expire, or show overload, at the next call.
- The backlog has cleared when the queue is empty, whether by delivery, dropping or withdrawal. So
  if items arrive `overload_timeout` or more apart, shedding ends overload each time.
- Every sliding interval counts, with both its ends, so it doesn't matter when the queue was made.
- A stale item is waiting until a call notices it. Its wait counts toward overload until then, so
  an extra call can prevent an overload, and its receipt still says that it's waiting.
- The two timeouts may be equal. The target may be as long as the timeout, or longer, and then a
  busy queue never detects overload.
- A withdrawal begins as a push or a pop does, even if its item has already left, which is no error.
  If that first step drops the item, it's `expired` or `shed`. Otherwise it's the call's last drop.
- A receipt can't be made up, and a refused item gets none. One from another queue never causes a
  crash or a lost item.
- A change of capacity begins as a push or a pop does, even if the capacity is the same, which is no
  error. The new one then applies at once. That neither starts nor ends overload, and if the items
  all fit, it doesn't start the interval again. A capacity below 1 fails as it does in `new`.
- If more fresh items are waiting than a new capacity allows, the call hands back just the excess.
- The oldest go, even without overload. If that brings the oldest wait within the target, the
  interval starts again.
- Their reason is `displaced`, so once a program lowers the capacity, that reason no longer shows
  that there was overload.
- Memory is taken as items arrive, and kept for reuse until `drain` or `close`. A higher capacity
  reserves none, and a lower one frees none.
- One call can detect overload, shed everything and so end it. Its drops then say `shed`, though
  `is_overloaded()` is false both before and after.
- Displacing doesn't empty the queue, even at a capacity of 1, so it never ends overload.
- `drain` and `close` take no time, so they report even a stale item as `drained`. `drain` also
  ends overload.
