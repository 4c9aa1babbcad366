#!/bin/sh
# The proofs are about the calls on one queue. A user could still lose or double an item by going
# around those calls, so this checks that the compiler refuses each way of doing that.
set -eu

program=tmp/misuse.stet
mkdir -p tmp
trap 'rm -f "$program"' EXIT

# Checks a program that makes a queue of the type $1, and then runs the lines that follow.
check() {
  item=$1
  shift
  cat > "$program" <<END
import shedqueue { Settings, ShedQueue }

pub unique type Request { id: Int } must finish

fn main() {
  now = Clock.monotonic()
  var queue = ShedQueue<$item>.new(Settings {
    capacity: 1,
    target: 0s,
    interval: 1s,
    timeout: 1s,
    overload_timeout: 1s,
  })

$(printf '  %s\n' "$@")
}
END
  output=$(stet check "$program" 2>&1)
}

# Expects that program to have just one error, whose code is $1.
refused() {
  code=$1
  shift
  if check "$@" || ! echo "$output" | grep -q "($code): 1 error"; then
    printf 'expected the error %s for: %s\n%s\n' "$code" "$*" "$output"
    exit 1
  fi
}

# The program is accepted if it's used properly.
check Int '_ = queue.push(1, now)' '_ = queue.close()' || { echo "$output"; exit 1; }

# A copy would deliver each item a second time.
refused unmet-trait Int 'var twin = copy queue' '_ = twin.pop(now)' '_ = queue.pop(now)'
refused use-after-move Int '_ = queue.close()' '_ = queue.pop(now)'

# Items can't be overlooked by accident, and nor can a queue of items that have to be finished.
for call in 'push(1, now)' 'pop(now)' 'expire(now)' 'drain()' 'close()'; do
  refused unused-value Int '_ = queue.push(0, now)' "queue.$call" 'Console.print("done")'
done

refused not-finished Request 'Console.print("{queue.size()}")'

# Nobody else can change the queue's books.
refused private-field Int 'queue.time = now'
refused private-field Int 'queue.settings.timeout = 1h'
refused private-field Int 'queue.waiting.clear()'
