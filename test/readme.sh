#!/bin/sh
# Users copy README.md's examples, so this tests them as they're written, in a project of its own.
set -eu

package=$PWD
project=$(mktemp -d)
trap 'rm -rf "$project"' EXIT
cd "$project"
stet new . tool empty > /dev/null
stet add "$package" local/shedqueue > /dev/null

# Prints the example that's number $1, counting from 1.
example() {
  awk -v wanted="$1" '
    /^```/ { inside = /^```stet/ && ++seen == wanted; next }
    inside
  ' "$package/README.md"
}

# The first is a whole program. The others use its `reject`, and a queue that's already there.
cat > src/main.stet <<END
$(example 1)

fn change_capacity(edit queue: ShedQueue<Text>, workers: Int) {
$(example 3 | sed 's/^./  &/')
}
END

cat > src/main.tests <<'END'
import system { FakeStdout }
import tasks

const usual = Settings {
  capacity: 4,
  target: 5ms,
  interval: 100ms,
  timeout: 500ms,
  overload_timeout: 20ms,
}

fn queue_of(paths: [Text]) -> ShedQueue<Text> {
  var queue = ShedQueue<Text>.new(usual)
  for path in paths { expect queue.push_with_receipt(path, Clock.monotonic()).1 == [] }
  queue
}

test "with no workers, the program goes on and answers what was waiting" {
  paths = List.filled_by(each(1, 2), n => "/{n}")
  var queue = queue_of(paths), stdout = FakeStdout.new()
  _ = tasks.sleep(1ms)
  with Console = edit stdout { change_capacity(edit queue, 0) }
  expect stdout.out.utf8_lossy() == paths.map(path => "503 for {path}: drained\n").join("")
  expect queue.close() == []
}
END

stet test --thorough
