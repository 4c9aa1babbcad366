# Notes

## Open questions about the spec
None.

## Rules that must always hold
README.md defines *stale* and *fresh*.

1. I'm never given a stale item.
2. Every item that I push is still waiting, or comes back to me exactly once: delivered, or dropped
   with the true reason. So an item that I've withdrawn is never delivered.
3. Until overload is detected, my items leave in the order that they arrived.
4. A burst isn't taken for overload, and standing overload isn't missed: it starts exactly when the
   oldest wait has stayed above the target for a whole interval.
5. Under overload I get the newest item, and stale ones are dropped, until the queue is empty.
6. The queue never holds more than its capacity, and drops nothing that's fresh while it has room.
7. Once the queue is empty, no time that I gave before affects a later item.
8. A receipt always withdraws its own item if that's waiting and fresh. In the queue that gave it,
   it never stands for another, however old it is, even after a drain, a change of capacity or a
   time that repeats. In any other queue, it never stands for an item whose wait began at a
   different time, and never causes a crash or a lost item.
9. A change of capacity never restarts an item's wait, and one that fails leaves the queue exactly
   as it was, including its time.
10. A call takes constant time, plus a constant for each item that it hands back (amortised). That
    holds wherever a withdrawn item stood, and however many have been withdrawn.
11. Memory stays in proportion to the most items that have waited at once.

## Other rules
- An item's wait begins at the time that its push is taken to have. So one that's pushed to an empty
  queue with a time long past may expire, or show overload, at the next call.
- Every sliding interval counts, with both its ends, so it doesn't matter when the queue was made.
- An extra call can prevent an overload, by dropping a stale item whose wait would have shown one.
- Displacing doesn't empty the queue, even at a capacity of 1, so it never ends overload.
- If several settings are bad, the error names the first, in the order of `Settings`' fields.
