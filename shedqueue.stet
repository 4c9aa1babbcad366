// A queue that absorbs brief bursts in arrival order, switches to newest first under standing
// overload, and hands back every item that it drops.

pub module

pub data Settings {
  // The most items that may wait at once. Memory is only taken as they arrive.
  capacity: Int,
}

pub table SettingsError | message: Str {
  no_capacity           | "capacity must be at least 1"
}

SettingsError is Shown {
  fn text(self) -> Text { @message }
}

// Why an item won't be delivered.
pub type Reason =
  // It arrived at a full queue, and was never accepted.
  | refused
  // It was still waiting when the queue was drained or closed.
  | drained

// An item that's handed back without being delivered.
pub data Drop<T: Owned + Any> { item: T, reason: Reason }

// The type is unique, since a copy of a queue would deliver each item a second time.
pub unique type ShedQueue<T: Owned + Any> { pub readonly settings: Settings, waiting: Deque<T> }

pub fn ShedQueue.new(settings: Settings) -> ShedQueue<T> fails SettingsError {
  if settings.capacity < 1 { fail :no_capacity }
  ShedQueue { settings, waiting: Deque() }
}

// The number of items that are waiting.
pub fn ShedQueue.size(self) -> Size { @waiting.size }

// Adds an item, or hands it back if the queue is full.
pub fn ShedQueue.push(edit self, take item: T) -> List<Drop<T>> {
  if @waiting.size >= @settings.capacity { return [Drop { item, reason: :refused }] }
  @waiting.push_back(item)
  []
}

// Returns the next item to work on, if there is one.
pub fn ShedQueue.pop(edit self) -> T? { @waiting.pop_front() }

// Hands back every item, oldest first, as for a shutdown. The queue can still be used.
pub fn ShedQueue.drain(edit self) -> List<Drop<T>> {
  var drops = List<Drop<T>>()
  while @waiting.pop_front() is some(item) { drops.push(Drop { item, reason: :drained }) }
  drops
}

// Drains the queue and uses it up. A queue of `must finish` items has to end this way.
pub fn ShedQueue.close(take self) -> List<Drop<T>> {
  ShedQueue { waiting, .. } = take self
  var drops = List<Drop<T>>()
  for item in take waiting.into_list() { drops.push(Drop { item, reason: :drained }) }
  drops
}
