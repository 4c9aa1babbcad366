type Step = push | remove_first | remove_last | remove(u8) | empty_and_shrink

fn entry_of(item: Int) -> Entry<Int> {
  Entry { item, arrived: MonotonicTime.distant_past() + item * 1us }
}

// Takes the steps in a line and in a plain list. Each item is the position of its receipt.
fn compare_with_list(edit line: Line<Int>, steps: [Step]) {
  var items = List<Int>(), receipts = List<Receipt>()
  for step in steps {
    match step {
      :push => {
        receipt = line.push_back(entry_of(receipts.size))
        expect not receipts.has(receipt)
        items.push(receipts.size)
        receipts.push(receipt)
      }
      :remove_first => if not items.is_empty() {
        expect line.remove_first().item == items.remove(0)
      }
      :remove_last => if items.pop() is some(item) { expect line.remove_last().item == item }
      :remove(choice) => if not items.is_empty() {
        item = items.remove(choice % items.size)
        expect line.remove(receipts[item]) == entry_of(item)
      }
      :empty_and_shrink => {
        for item in items.take() { expect line.remove_first().item == item }
        line.shrink()
      }
    }

    expect line.size() == items.size
    expect line.first_arrival() == items.first().map(item => entry_of(item).arrived)
    for item, receipt in receipts { expect line.has(receipt) == items.has(item) }
  }
}

// Two pushes for each step, so that the line grows long enough to have a middle.
fn with_pushes(steps: [Step]) -> List<Step> { steps.flat_map(step => [Step.push, :push, step]) }

test "a line agrees with a plain list" (steps: List<Step>) {
  var line = Line<Int>.new()
  compare_with_list(edit line, if each(false, true) { with_pushes(steps) } else { steps })
}

test "receipts stay unique when the serial numbers run out" (steps: List<Step>) {
  var line = Line<Int> { next_serial: last_serial - each(0..4) }
  compare_with_list(edit line, if each(false, true) { with_pushes(steps) } else { steps })
}

test "slots are used again, and shrinking frees them" {
  var line = Line<Int>.new()
  for item in 0..100 {
    _ = line.push_back(entry_of(item))
    if line.size() == 3 { _ = line.remove_last() }
  }

  expect line.slots.size == 3
  for item in [0, 1] { expect line.remove_first().item == item }
  line.shrink()
  expect line.slots.is_empty() and line.vacant.is_empty()
}
