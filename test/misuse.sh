#!/bin/sh
# The proofs are about the calls on one queue. A user could still lose or double an item by going
# around those calls, so this checks the ways of doing that which the compiler refuses.
set -eu

program=tmp/misuse.stet
mkdir -p tmp
trap 'rm -f "$program"' EXIT

# Checks a program that makes a queue of the type $1, and then runs the lines that follow.
check() {
  item=$1
  shift
  cat > "$program" <<END
import shedqueue { Receipt, Settings, ShedQueue }

pub unique type Request { id: Int } must finish

fn main() {
  now = Clock.monotonic()
  var queue = ShedQueue<$item>.new(Settings {
    capacity: 1,
    target: 0s,
    interval: 1s,
    timeout: 1s,
    overload_timeout: 1s,
  })

$(printf '  %s\n' "$@")
}
END
  output=$(stet check "$program" 2>&1)
}

# Expects that program to have just one error, whose code is $1.
refused() {
  code=$1
  shift
  if check "$@" || ! echo "$output" | grep -q "($code): 1 error"; then
    printf 'expected the error %s for: %s\n%s\n' "$code" "$*" "$output"
    exit 1
  fi
}

# The program is accepted if it's used properly.
check Int '_ = queue.push(1, now)' '_ = queue.close()' || { echo "$output"; exit 1; }

# A copy would deliver each item a second time.
refused unmet-trait Int 'var twin = copy queue' '_ = twin.pop(now)' '_ = queue.pop(now)'
refused use-after-move Int '_ = queue.close()' '_ = queue.pop(now)'

# A call's whole result can't be ignored by accident.
for call in 'push(1, now)' 'push_with_receipt(1, now)' 'pop(now)' 'expire(now)' 'drain()' \
  'set_capacity(1, now)' 'close()'; do
  refused unused-value Int '_ = queue.push(0, now)' "queue.$call" 'Console.print("done")'
done

refused unused-value Int 'receipt = queue.push_with_receipt(1, now).0 else return' \
  'queue.withdraw(receipt, now)' 'Console.print("done")'

# A part of it can, as in `queue.pop(now).0`, unless the items have to be finished. Then neither
# the drops nor the queue can be left behind.
close='for drop in take queue.close() { Request { id: _ } = take drop.item }'
check Request "$close" || { echo "$output"; exit 1; }
refused not-finished Request '(next, _) = queue.pop(now)' \
  'if take next is some(request) { Request { id: _ } = take request }' "$close"
refused not-finished Request 'if queue.pop(now).0 is none { Console.print("idle") }' "$close"
refused not-finished Request '_ = queue.push(Request { id: 1 }, now)' "$close"
refused not-finished Request 'Console.print("{queue.size()}")'

# Nobody else can change the queue's books.
refused private-field Int 'queue.time = now'
refused private-field Int 'queue.settings.timeout = 1h'
refused private-field Int 'queue.settings.capacity = 0'
refused private-field Int 'queue.waiting.shrink()'

# A receipt can't be made up, or altered to stand for another push.
refused private-field Int '_ = queue.is_waiting(Receipt { slot: 0, serial: 0, arrived: now })'
refused private-field Int 'var receipt = queue.push_with_receipt(1, now).0 else return' \
  'receipt.serial += 1' '_ = queue.is_waiting(receipt)'
