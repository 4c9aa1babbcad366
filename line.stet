// The waiting items, which join at the back, and can leave from anywhere in constant time.
//
// It's a doubly linked list whose nodes are slots in one List. A slot is used again once its item
// has left, so there are only as many as have been in use at once.

import ./shedqueue { Entry }

// Stands for one push. The serial number tells it from the others that have used the same slot.
pub type Receipt { slot: Size, serial: Int }

Receipt is Equal

// Serial numbers stop here, since starting again would revive old receipts. From then on no slot is
// used again or freed, which keeps each receipt unique. It takes centuries of pushes to get here.
const last_serial = Int.max_value()

// `previous` means nothing in the front slot, and nor does `next` in the back one.
type Slot<T: Owned + Any> { entry: Entry<T>?, serial: Int, previous: Size, next: Size }

pub type Line<T: Owned + Any> {
  slots: List<Slot<T>> = [],
  vacant: List<Size> = [],
  // The slots at the two ends, if there are any entries.
  front: Size = 0,
  back: Size = 0,
  next_serial: Int = 0,
  // The entries' receipts, from front to back. This is what the links stand for.
  pub readonly receipts: ProofOnly<List<Receipt>> = proof_only([]),
}

pub fn Line.new() -> Line<T> { Line {} }

pub fn Line.size(self) -> Size { @slots.size - @vacant.size }

pub fn Line.is_empty(self) -> Bool { @size() == 0 }

// When the entry at the front arrived.
pub fn Line.first_arrival(self) -> MonotonicTime? {
  if @is_empty() { none } else { @slots[@front].entry?.arrived }
}

// Whether the entry that was given this receipt is still here.
pub fn Line.has(self, receipt: Receipt) -> Bool {
  receipt.slot < @slots.size
    and @slots[receipt.slot].serial == receipt.serial
    and @slots[receipt.slot].entry is not none
}

// Adds an entry, and returns a receipt that this line has never given before.
pub fn Line.push_back(edit self, take entry: Entry<T>) -> Receipt {
  was_empty = @is_empty()
  serial = @next_serial
  var slot: Size = @slots.size
  if serial < last_serial {
    @next_serial += 1
    if @vacant.pop() is some(reused) { slot = reused }
  }

  receipt = Receipt { slot, serial }
  @receipts = proof_only(@receipts + [receipt])

  filled = Slot { entry, serial, previous: @back, next: 0 }
  if slot == @slots.size {
    @slots.push(filled)
  } else {
    discard_vacant(replace(edit @slots[slot], filled))
  }

  if was_empty { @front = slot } else { @slots[@back].next = slot }
  @back = slot
  receipt
}

pub fn Line.remove_first(edit self) -> Entry<T> {
  require not @is_empty()

  @vacate(@front)
}

pub fn Line.remove_last(edit self) -> Entry<T> {
  require not @is_empty()

  @vacate(@back)
}

pub fn Line.remove(edit self, receipt: Receipt) -> Entry<T> {
  require @has(receipt)

  @vacate(receipt.slot)
}

fn Line.vacate(edit self, slot: Size) -> Entry<T> {
  spec position = @receipts.find_where(receipt => receipt.slot == slot) else 0
  @receipts = proof_only(@receipts.without(position))

  previous = @slots[slot].previous
  next = @slots[slot].next
  if slot == @front { @front = next } else { @slots[previous].next = next }
  if slot == @back { @back = previous } else { @slots[next].previous = previous }
  @vacant.push(slot)
  @slots[slot].entry.take() else never
}

// Frees an empty line's memory. Its old receipts still find nothing once it's used again.
pub fn Line.shrink(edit self) {
  require @is_empty()

  if @next_serial < last_serial {
    replace(edit self, Line { next_serial: @next_serial }).close()
  }
}

// Uses up an empty line, which can't just be dropped if its items are `must finish`.
pub fn Line.close(take self) {
  require @is_empty()

  Line { slots, .. } = take self
  for slot in take slots { discard_vacant(slot) }
}

fn discard_vacant<T: Owned + Any>(take slot: Slot<T>) {
  require slot.entry is none

  Slot { entry, .. } = take slot
  if take entry is not none { never }
}

// The entries, from front to back.
pub spec fn Line.entries(self) -> List<Entry<T>> {
  @receipts.map(receipt => @slots[receipt.slot].entry else never)
}
