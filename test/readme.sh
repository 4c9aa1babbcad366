#!/bin/sh
# Users copy README.md's examples, so this tests them as they're written, in a project of its own.
set -eu

package=$PWD
project=$(mktemp -d)
trap 'rm -rf "$project"' EXIT
cd "$project"
stet new . tool empty > /dev/null
stet add "$package" local/shedqueue > /dev/null

# Prints the example that's number $1, counting from 1.
example() {
  awk -v wanted="$1" '
    /^```/ { inside = /^```stet/ && ++seen == wanted; next }
    inside
  ' "$package/README.md"
}

if [ -n "$(example 4)" ]; then
  echo "README.md has an example that this script doesn't test"
  exit 1
fi

# The first is a whole program. The others use its `reject`, and a queue that's already there. They
# mustn't fail, since a failure that reaches `main` loses all that's waiting.
cat > src/main.stet <<END
$(example 1)

fn hang_up(edit queue: ShedQueue<Text>) fails nothing {
$(example 2 | sed 's/^./  &/')
}

fn change_capacity(edit queue: ShedQueue<Text>, workers: Int) fails nothing {
$(example 3 | sed 's/^./  &/')
}
END

sed 's|^import shedqueue|import local/shedqueue|' "$package/tests/helpers.tests" > src/helpers.tests

cat > src/main.tests <<'END'
import ./helpers { usual }
import system { FakeLog, FakeStdout }
import tasks

// The examples read the clock themselves, so these requests arrive by it too.
fn just_arrived(paths: [Text]) -> ShedQueue<Text> {
  var queue = ShedQueue<Text>.new(usual)
  for path in paths { expect queue.push_with_receipt(path, Clock.monotonic()).1 == [] }
  queue
}

test "the first two examples print what README.md says" {
  var queue = just_arrived([]), stdout = FakeStdout.new()
  with Console = edit stdout, Log = FakeLog.new() {
    expect main() == 0
    hang_up(edit queue)
  }

  expect stdout.out.utf8_lossy().lines()
    == ["503 for /c: refused", "200 for /a", "503 for /b: drained", "/slow hung up"]
}

test "whatever an example finds in the queue, each request is answered exactly once" {
  var paths = List.filled_by(each(0..=usual.capacity), n => "/{n}")
  var queue = just_arrived(paths), stdout = FakeStdout.new()
  _ = tasks.sleep(each(1ms, 110ms, 500ms))
  with Console = edit stdout {
    if each(false, true) {
      paths.push("/slow")
      hang_up(edit queue)
    } else {
      change_capacity(edit queue, each(-1..=3))
    }

    reject(queue.close())
  }

  answers = stdout.out.utf8_lossy()
  expect answers.lines().size == paths.size and paths.all(path => answers.count(path) == 1)
}

test "with no workers, the program goes on and answers what was waiting" {
  paths = List.filled_by(each(1, 2), n => "/{n}")
  var queue = just_arrived(paths), stdout = FakeStdout.new()
  _ = tasks.sleep(1ms)
  with Console = edit stdout { change_capacity(edit queue, 0) }
  expect stdout.out.utf8_lossy() == paths.map(path => "503 for {path}: drained\n").join("")
  expect queue.close() == []
}
END

stet test --thorough
