#!/bin/sh
# A program that asks for `must not panic` and `must terminate` has to prove those of this package
# again, for its own type of item. This checks that it can, from a project of its own.
set -eu

package=$PWD
project=$(mktemp -d)
trap 'rm -rf "$project"' EXIT
cd "$project"
stet new . tool empty > /dev/null
stet add "$package" local/shedqueue > /dev/null

cat > src/main.stet <<'END'
must not panic
must terminate

import local/shedqueue { Entry, Settings, ShedQueue }

// A user's own claims can speak of the entries.
fn push_to_empty(edit queue: ShedQueue<Text>, entry: Entry<Text>) {
  proved require queue.entries().is_empty()
  claim queue.entries() == [entry]

  Entry { item, arrived } = entry
  _ = queue.push(item, arrived)
}

fn main() {
  now = MonotonicTime.distant_past()
  var queue = ShedQueue<Text>.new(Settings {
    capacity: 2,
    target: 0s,
    interval: 1s,
    timeout: 1s,
    overload_timeout: 1s,
  })

  push_to_empty(edit queue, Entry { item: "a", arrived: now })
  (given, _) = queue.push_with_receipt("b", now)
  if given is some(receipt) and queue.is_waiting(receipt) { _ = queue.withdraw(receipt, now) }
  _ = queue.set_capacity(1, now)
  _ = queue.pop(now)
  _ = queue.drain()
  _ = queue.close()
}
END

stet prove --thorough
