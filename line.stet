// The waiting items, which join at the back, and can leave from anywhere in constant time.
//
// It's a doubly linked list whose nodes are slots in one List. A slot is used again once its item
// has left, so there are only as many as have been in use at once.

// A waiting item, and when its wait began.
pub data Entry<T: Owned + Any> { item: T, arrived: MonotonicTime }

// Stands for one push. The serial number tells it from the others that have used the same slot.
// All lines count those alike, so only the arrival can tell it from another line's receipt.
pub type Receipt { slot: Size, serial: Int, arrived: MonotonicTime }

Receipt is Equal

// Serial numbers stop here, since starting again would revive old receipts. From then on no slot is
// used again or freed, which keeps each receipt unique. It takes centuries of pushes to get here.
const last_serial = Int.max_value()

// `previous` means nothing in the front slot, and nor does `next` in the back one.
type Slot<T: Owned + Any> { entry: Entry<T>?, serial: Int, previous: Size, next: Size }

pub type Line<T: Owned + Any> {
  slots: List<Slot<T>> = [],
  vacant: List<Size> = [],
  // The slots at the two ends, if there are any entries.
  front: Size = 0,
  back: Size = 0,
  next_serial: Int = 0,
  // The entries' receipts, from front to back. This is what the links stand for.
  pub readonly receipts: ProofOnly<List<Receipt>> = proof_only([]),
}
  // Each slot either holds the entry of just one of those receipts, or is listed once as vacant.
  claim @receipts.size + @vacant.size == @slots.size
  claim every receipt in @receipts { @holds(receipt) and @has_given(receipt) }
  claim every j, later in @receipts {
    every i in 0..j { @receipts[i].slot != later.slot }
  }
  claim every index, slot in @slots {
    slot.entry is none or any receipt in @receipts { receipt.slot == index }
  }

  claim every slot in @vacant { slot < @slots.size and @slots[slot].entry is none }
  claim every j, later in @vacant {
    every i in 0..j { @vacant[i] != later }
  }

  // The links follow the receipts.
  claim if not @receipts.is_empty() {
    @front == @receipts[0].slot and @back == @receipts[@receipts.size - 1].slot
  }

  claim every i in 1..@receipts.size { are_linked(@slots, @receipts[i - 1], @receipts[i]) }

pub fn Line.new() -> Line<T> {
  claim result.receipts.is_empty()

  Line {}
}

pub fn Line.size(self) -> Size {
  claim result == @receipts.size

  @slots.size - @vacant.size
}

pub fn Line.is_empty(self) -> Bool { @size() == 0 }

// When the entry at the front arrived.
pub fn Line.first_arrival(self) -> MonotonicTime? {
  claim result == @entries().first()?.arrived

  if @is_empty() { none } else { @slots[@front].entry?.arrived }
}

// Whether the entry that was given this receipt is still here.
pub fn Line.has(self, receipt: Receipt) -> Bool {
  claim result == @receipts.has(receipt)

  receipt.slot < @slots.size
    and @slots[receipt.slot].serial == receipt.serial
    and @slots[receipt.slot].entry?.arrived == receipt.arrived
}

// Adds an entry, and returns a receipt that this line has never given before.
pub fn Line.push_back(edit self, take entry: Entry<T>) -> Receipt {
  claim identical(@entries(), (old self).entries() + [old entry])
  claim @receipts == old @receipts + [result]
  claim not (old self).has_given(result) and @remembers_receipts_of(old self)

  was_empty = @is_empty()
  serial = @next_serial
  var slot: Size = @slots.size
  if serial < last_serial {
    @next_serial += 1
    if @vacant.pop() is some(reused) { slot = reused }
  }

  receipt = Receipt { slot, serial, arrived: entry.arrived }
  @receipts = proof_only(@receipts + [receipt])

  filled = Slot { entry, serial, previous: @back, next: 0 }
  if slot == @slots.size {
    @slots.push(filled)
  } else {
    discard_vacant(replace(edit @slots[slot], filled))
  }

  if was_empty { @front = slot } else { @slots[@back].next = slot }
  @back = slot
  receipt
}

pub fn Line.remove_first(edit self) -> Entry<T> {
  require not @is_empty()
  claim @is_without(old self, 0, result)

  @vacate(@front)
}

pub fn Line.remove_last(edit self) -> Entry<T> {
  require not @is_empty()
  claim @is_without(old self, (old @receipts).size - 1, result)

  @vacate(@back)
}

pub fn Line.remove(edit self, receipt: Receipt) -> Entry<T> {
  require @has(receipt)
  claim (old @receipts).find(receipt) is some(position) and @is_without(old self, position, result)

  @vacate(receipt.slot)
}

fn Line.vacate(edit self, slot: Size) -> Entry<T> {
  proved require slot < @slots.size and @slots[slot].entry is not none
  spec position = (old @receipts).find_where(receipt => receipt.slot == slot) else 0
  claim @is_without(old self, position, result)

  spec order = @receipts
  previous = @slots[slot].previous
  next = @slots[slot].next

  // These steps keep the proof short, since a user's release repeats it for their type of item.
  prove 0 <= position < order.size and order[position].slot == slot
  prove (slot == @front) == (position == 0) and (slot == @back) == (position == order.size - 1)
  prove if position > 0 { previous == order[position - 1].slot }
  prove if position < order.size - 1 { next == order[position + 1].slot }

  if slot == @front { @front = next } else { @slots[previous].next = next }
  if slot == @back { @back = previous } else { @slots[next].previous = previous }
  @vacant.push(slot)
  @receipts = proof_only(order.without(position))
  entry = @slots[slot].entry.take() else never

  // Only the links across the gap have changed.
  prove every i in 1..order.size {
    i == position or i == position + 1 or are_linked(@slots, order[i - 1], order[i])
  }

  // And the neighbors on its two sides are now linked to each other.
  prove if 0 < position < order.size - 1 {
    are_linked(@slots, order[position - 1], order[position + 1])
  }

  prove every i, receipt in order {
    i == position or identical(@slots[receipt.slot].entry, (old @slots)[receipt.slot].entry)
  }

  entry
}

// Frees an empty line's memory. Its old receipts still find nothing once it's used again.
pub fn Line.shrink(edit self) {
  require @is_empty()
  claim @receipts.is_empty() and @remembers_receipts_of(old self)

  if @next_serial < last_serial {
    replace(edit self, Line { next_serial: @next_serial }).close()
  }
}

// Uses up an empty line, which can't just be dropped if its items are `must finish`.
pub fn Line.close(take self) {
  require @is_empty()

  Line { slots, .. } = take self
  for slot in take slots { discard_vacant(slot) }
}

fn discard_vacant<T: Owned + Any>(take slot: Slot<T>) {
  require slot.entry is none

  Slot { entry, .. } = take slot
  if take entry is not none { never }
}

// The claims above are written in terms of these definitions, which are never compiled.

// The entries, from front to back.
pub spec fn Line.entries(self) -> List<Entry<T>> {
  opaque

  claim result.size == @receipts.size
  claim every i, entry in result { entry.arrived == @receipts[i].arrived }

  @receipts.map(receipt => @slots[receipt.slot].entry else never)
}

// True of every receipt that this line has given, and of none that it will give.
pub spec fn Line.has_given(self, receipt: Receipt) -> Bool {
  receipt.serial < @next_serial or (@next_serial == last_serial and receipt.slot < @slots.size)
}

pub spec fn Line.remembers_receipts_of(self, before: Line<T>) -> Bool {
  every receipt: Receipt {
    if before.has_given(receipt) { @has_given(receipt) }
  }
}

// Whether this is the line `before` without `entry`, which stood at `position`.
pub spec fn Line.is_without(self, before: Line<T>, position: Int, entry: Entry<T>) -> Bool {
  0 <= position < before.receipts.size
    and identical(entry, before.entries()[position])
    and identical(@entries(), before.entries().without(position))
    and @receipts == before.receipts.without(position)
    and @remembers_receipts_of(before)
}

spec fn Line.holds(self, receipt: Receipt) -> Bool {
  @slots.get(receipt.slot) is some(slot)
    and slot.serial == receipt.serial
    and slot.entry?.arrived == receipt.arrived
}

spec fn are_linked<T: Owned + Any>(slots: [Slot<T>], ahead: Receipt, behind: Receipt) -> Bool {
  slots.get(ahead.slot)?.next == behind.slot and slots.get(behind.slot)?.previous == ahead.slot
}
