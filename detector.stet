// Tells a burst from standing overload, by how long the queue's oldest item has waited.
//
// The minimum wait over an interval exceeds the target exactly if the wait was never within the
// target during it. So it's enough to remember the last time that it was.

pub type Detector {
  // The arrival of the last item that was the oldest while it was within the target. If items are
  // waiting, the oldest wait has been above the target ever since `backlog_start + target`.
  pub readonly backlog_start: MonotonicTime,
  pub readonly is_overloaded: Bool,
}

pub fn Detector.new() -> Detector {
  Detector { backlog_start: MonotonicTime.distant_past(), is_overloaded: false }
}

// Call this when time has passed with items waiting, before any of them leaves. Between calls the
// oldest wait only grows, so it misses no interval that has ended in the meantime.
pub fn Detector.advance(edit self, now: MonotonicTime, target: Duration, interval: Duration) {
  // The subtractions are in this order so that neither can reach the end of a Duration's range.
  if now - @backlog_start - target > interval { @is_overloaded = true }
}

// Call this whenever the oldest item may have changed, with its arrival, or none for an empty
// queue.
pub fn Detector.observe(edit self, oldest: MonotonicTime?, now: MonotonicTime, target: Duration) {
  match oldest {
    none => @is_overloaded = false
    some(arrived) => if now - arrived <= target { @backlog_start = arrived }
  }
}
