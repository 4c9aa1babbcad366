# Reviews

## 2027-01-06, at ac878bf: no bug found

### What was tried
All of it ran in programs that add the package as a user would.
- 2.4 million random calls of every kind, against a model written for this review. They had many
  ties, times that ran backwards, old receipts, the extreme capacities, and times and durations up
  to their types' limits. Every answer agreed.
- Ten million waiting items, whose capacity was changed 25 million times, both above their number
  and down through it. That took 0.9 s, and the time grew in proportion to the size. Calls on 24 MB
  frames were no slower than on 8-byte ones.
- Seven other types of item, among them NaN, an optional, an array and a record that holds a Map.
  They were run, and released under `must not panic` and `must terminate`.
- README.md's examples and the demo. The examples print what it says.
- A wrong reason planted in a copy of `set_capacity`'s loop, and of `drain`'s. The prover refused
  both, though it lists those loops' invariants as "Not proved".

### Gaps for the owner to decide
README.md or NOTES.md describes each of these, so none is counted as a bug. Each was seen, and could
hurt a user. Times are in milliseconds, and the timings are README.md's unless others are given.

1. **A receipt from another queue withdraws someone else's item.** Push Alice with a receipt, and
   close the queue. Make another, push Bob, and withdraw with Alice's receipt: Bob comes back as
   `withdrawn`. `set_capacity` removes one reason to replace a queue. But changing a timing still
   takes a new one, as does README.md's cure for gap 2, and a program may have several.
2. **One time that's far ahead turns off expiry and overload, with no warning.** Call `expire` at
   one hour, push A at 0, and pop at 60,000: A is delivered, at 120 times its timeout. A `drain`
   before the push doesn't help.
3. **Lowering the capacity drops the items that were about to be served.** With no overload, push A,
   B, C and D at 0, and change the capacity to 2 at 1: A and B are `displaced`, and a pop gives C.
   The ticket doesn't say that a change may drop fresh items. NOTES.md asks about this and gap 4.
4. **That can start the interval again, which the ticket says a change doesn't do.** Push A at 0, B
   at 99 and C at 103, and change the capacity from 3 to 2 at 104. A pop at 106 gives B, with no
   overload. If the capacity stays 3, that pop finds overload and gives C.
5. **Items can go unanswered without a warning.** `queue.pop(now).0` loses that call's drops, and a
   queue that goes out of scope loses what's waiting. README.md's `set_capacity` example does the
   latter when there are no workers: it doesn't catch the failure, so `main` ended with "capacity
   must be at least 1", and the waiting request got no answer.
6. **Standing overload can go mostly or wholly unnoticed.** These ran for 10 s at twice the load
   that's served. With even arrivals, the queue was overloaded after 99% of calls, and the median
   wait was 0. With a batch every 25, shedding kept emptying it, so those were 4% and 35. With even
   arrivals and a target as long as the timeout, they were 0% and 499.
7. **An item that's past its timeout can cause a fresh one to be shed.** With a timeout of 80, push A
   at 0 and B at 79. A pop at 106 sheds B and delivers nothing. With an `expire` at 80, it gives B.
8. **A lower capacity frees no memory.** After ten million integers had waited, a queue that was cut
   to a capacity of 1 still held over 500 MiB, until it was drained.

## 2027-01-06, at 4ced3c0: no bug found
This review looked where the first didn't: at the places where a user would run the queue.

### What was tried
- Four real cores sharing one queue through a `locked port`, with the real clock. They made four
  million pushes, among pops, withdrawals and changes of capacity. Every item came back exactly
  once, none was delivered late, and no receipt withdrew another's item.
- An HTTP server with the default limits, queueing 1 MB frames while its worker was stopped.
- JavaScript, WebAssembly and native builds of one caller, with 1.2 million random calls each. The
  times were at both ends of their range and in the middle. All three gave the same answers.
- Items with a cleanup, which ran once for each, and only after the item came back or the queue was
  dropped. Also items that are queues, receipts or empty records, and receipts as a Map's keys.
- `must finish` items through every call that moves one, also proved under `must not panic` and
  `must terminate`. With those, the compiler refuses a `set_capacity` whose failure isn't caught.
- A burst, a recovery from overload, a stopped worker, and a camera at 30 frames a second.
- `stet publish`, on a copy, which passed.

### More gaps for the owner to decide
SPEC.md, README.md or NOTES.md allows each of these, so none is counted as a bug. Each was seen, and
could hurt a user. The numbers go on from the first review's, with the same units and timings.

9. **One call's drops can exceed a request's memory limit, and then they're all lost.** A server
   keeps the queue in a `shared port`, whose method returns `push`'s drops to the request. The
   capacity is 1,000, the target 1 s, the interval 3 s, the timeout 10 s and the overload timeout
   2 s. Post 300 frames of 1 MB, serve none, and post one byte 5 s later. That request is given all
   the drops, passes its default limit of 256 MiB, and is stopped with a 500. The frames have left
   the queue, and none is answered. With 200 frames all were answered, and so were 400 when the
   port's method dealt with the drops itself. README.md says that the proofs need memory not to run
   out, but here the machine had plenty, and a caller can't ask for fewer drops at a time.
10. **A burst that outlasts the target and the interval loses all that's left of it at once.** Push
    200 items at 0, with room for them all, and pop one each millisecond. The pop at 106 sheds the
    last 94, though all would have been served by 200, well within their timeout of 500. Likewise,
    push just A at 0 and pop at 106: A is shed, and the worker gets nothing.
11. **`is_overloaded()` can stay false while nothing at all is served.** This is gap 6 at its worst,
    and would fool a health check. With no pops and a push every 20, it was false after all 500
    pushes. With a push every 19, it was true after 521 of 527. A camera has the same trouble: with
    a frame every 33, work that takes 100 and a capacity of 2, it was never true in a minute, and
    450 new frames were refused while older ones waited.
12. **A push with an earlier time gets a longer life.** That's gap 2 with no faulty clock, as when a
    frame is pushed with the time of its capture. Pop at 400, push F at 0, and pop at 505: F is
    delivered, though by the times given it's past its timeout.
13. **Moving items to a new queue revives expired ones.** Push A at 0, close the queue a minute
    later, and push its drops to a new one, as you might to change a timing. A is `drained`, with
    nothing to show its age, and the new queue delivers it. README.md doesn't say to call `expire`
    before `close`.
