# Notes

## Open questions about the spec
- **Should the queue recover from a clock that's set back a long way?** Taken as no: a backward time
  counts as the latest one. So after a step back, or one time that's far in the future, nothing
  expires and overload can't start until the clock catches up. By the caller's clock, that breaks
  rules 1 and 4 below, with no warning. With README.md's timings, a capacity of 1,000 and twice the
  load that's served, a step back of an hour left 98% of the next minute's deliveries past their
  timeout. `Clock.monotonic()` never does this, but a camera's own timestamps could. The alternative
  is to count on from any time that's more than some limit behind. A task that's slow to call would
  then look like such a step, and fresh items would be dropped early.
- **When has "the backlog cleared"?** Taken as: the queue is empty, whether by delivery or by
  shedding. Ending overload as soon as the oldest wait is back within the target would let a single
  round of shedding end it, with the cause still there. That still happens if items arrive
  `overload_timeout` or more apart, singly or in batches: the queue empties, and goes back to
  arrival order for an interval. The alternative is to stay overloaded for a while after that.
- **Which intervals count?** Taken as: every one, as a sliding window that includes both its ends,
  and not fixed slices of time. So when the queue was created makes no difference.
- **Is an item "waiting" between its timeout and the call that notices it?** Taken as yes: it's
  still the oldest item, so its wait counts toward overload. An extra call of `expire` can therefore
  prevent an overload. The alternative is to count it as gone from the instant of its timeout.
- **Must the overload timeout be strictly shorter?** An equal one is accepted, for a user who wants
  newest first with no extra shedding.
- **Should `new` refuse a target that's as long as the timeout?** Taken as no, for a user who wants
  plain expiry. But items then expire within the target, so a busy queue never detects overload.

## Rules that must always hold
1. I'm never given an item that has expired.
2. Every item that I push is still waiting, or comes back to me exactly once: delivered, or dropped
   with the true reason.
3. Until overload is detected, my items leave in the order that they arrived.
4. A burst isn't taken for overload, and standing overload isn't missed: it starts exactly when the
   oldest wait has stayed above the target for a whole interval.
5. Under overload I get the newest item, and stale ones are shed, until the queue is empty.
6. The queue never holds more than its capacity, and drops nothing that's fresh while it has room.
7. A call takes constant time, plus a constant for each item that it hands back (amortised).

## Other rules
- Memory is taken as items arrive, and kept for reuse until `drain` or `close`.
- One call can detect overload, shed everything and so end it. Its drops then say `shed`, though
  `is_overloaded()` is false both before and after.
- Displacing doesn't empty the queue, even at a capacity of 1, so it never ends overload.
- `drain` and `close` take no time, so they report even an overdue item as `drained`. `drain` also
  ends overload.
