# Reviews

## 2027-01-06, at ac878bf: no bug found

### What was tried
All of it ran in programs that add the package as a user would.
- 2.4 million random calls of every kind, against a model written for this review. They had many
  ties, times that ran backwards, old receipts, the extreme capacities, and times and durations up
  to their types' limits. Every answer agreed.
- Ten million waiting items, whose capacity was changed 25 million times, both above their number
  and down through it. That took 0.9 s, and the time grew in proportion to the size. Calls on 24 MB
  frames were no slower than on 8-byte ones.
- Seven other types of item, among them NaN, an optional, an array and a record that holds a Map.
  They were run, and released under `must not panic` and `must terminate`.
- README.md's examples and the demo. The examples print what it says.
- A wrong reason planted in a copy of `set_capacity`'s loop, and of `drain`'s. The prover refused
  both, though it lists those loops' invariants as "Not proved".

### Gaps for the owner to decide
README.md or NOTES.md describes each of these, so none is counted as a bug. Each was seen, and could
hurt a user. Times are in milliseconds, and the timings are README.md's unless others are given.

1. **A receipt from another queue withdraws someone else's item.** Push Alice with a receipt, and
   close the queue. Make another, push Bob, and withdraw with Alice's receipt: Bob comes back as
   `withdrawn`. `set_capacity` removes one reason to replace a queue. But changing a timing still
   takes a new one, as does README.md's cure for gap 2, and a program may have several.
2. **One time that's far ahead turns off expiry and overload, with no warning.** Call `expire` at
   one hour, push A at 0, and pop at 60,000: A is delivered, at 120 times its timeout. A `drain`
   before the push doesn't help.
3. **Lowering the capacity drops the items that were about to be served.** With no overload, push A,
   B, C and D at 0, and change the capacity to 2 at 1: A and B are `displaced`, and a pop gives C.
   The ticket doesn't say that a change may drop fresh items. NOTES.md asks about this and gap 4.
4. **That can start the interval again, which the ticket says a change doesn't do.** Push A at 0, B
   at 99 and C at 103, and change the capacity from 3 to 2 at 104. A pop at 106 gives B, with no
   overload. If the capacity stays 3, that pop finds overload and gives C.
5. **Items can go unanswered without a warning.** `queue.pop(now).0` loses that call's drops, and a
   queue that goes out of scope loses what's waiting. README.md's `set_capacity` example does the
   latter when there are no workers: it doesn't catch the failure, so `main` ended with "capacity
   must be at least 1", and the waiting request got no answer.
6. **Standing overload can go mostly or wholly unnoticed.** These ran for 10 s at twice the load
   that's served. With even arrivals, the queue was overloaded after 99% of calls, and the median
   wait was 0. With a batch every 25, shedding kept emptying it, so those were 4% and 35. With even
   arrivals and a target as long as the timeout, they were 0% and 499.
7. **An item that's past its timeout can cause a fresh one to be shed.** With a timeout of 80, push A
   at 0 and B at 79. A pop at 106 sheds B and delivers nothing. With an `expire` at 80, it gives B.
8. **A lower capacity frees no memory.** After ten million integers had waited, a queue that was cut
   to a capacity of 1 still held over 500 MiB, until it was drained.
