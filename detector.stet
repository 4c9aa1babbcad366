// Tells a burst from standing overload, by how long the queue's oldest item has waited.
//
// The minimum wait over an interval exceeds the target exactly if the wait was never within the
// target during it. So it's enough to remember the last time that it was.

pub type Detector {
  // The arrival of the last item that `advance` found to be the oldest and within the target.
  pub readonly backlog_start: MonotonicTime,
  pub readonly is_overloaded: Bool,
}

pub fn Detector.new() -> Detector {
  Detector { backlog_start: MonotonicTime.distant_past(), is_overloaded: false }
}

// Lets time pass from `before` to `now`, given when the oldest item `arrived`. Its wait
// only grows meanwhile, so it was lowest at `before`, and no interval that has ended is missed.
pub fn Detector.advance(
  edit self,
  arrived: MonotonicTime,
  before: MonotonicTime,
  now: MonotonicTime,
  target: Duration,
  interval: Duration,
) {
  if before - arrived <= target { @backlog_start = arrived }

  // The subtractions are in this order so that neither can reach the end of a Duration's range.
  if now - @backlog_start - target > interval { @is_overloaded = true }
}

// Call this once the queue is empty. The next item's wait begins at zero, so `advance` will then
// set `backlog_start` anew.
pub fn Detector.end_overload(edit self) { @is_overloaded = false }
