// A server's request that pushes to a stale backlog of large frames, under the usual memory limit.
import shedqueue { Drop, ShedQueue }
import sim
import tasks
import ./helpers { at, with_capacity }

const backlog = 300
const request_limits = tasks.Limits { memory: 256 << 20 }

data Frame { id: Int, pixels: List<u8> }

type Desk { queue: ShedQueue<Frame>, rejected: List<Int> = [] }

shared port Inbox = Desk { push, push_and_reject, size, rejected_ids }

fn Desk.push(edit self, take frame: Frame, now: MonotonicTime) -> List<Drop<Frame>> {
  @queue.push(frame, now)
}

// This is what README.md advises. The frames never reach the request.
fn Desk.push_and_reject(edit self, take frame: Frame, now: MonotonicTime) {
  for drop in @queue.push(frame, now) { @rejected.push(drop.item.id) }
}

fn Desk.size(self) -> Int { @queue.size() }

fn Desk.rejected_ids(self) -> List<Int> { @rejected }

fn desk_with_backlog() -> Desk {
  var queue = ShedQueue<Frame>.new(with_capacity(1000))
  for id in 0..backlog {
    expect queue.push(Frame { id, pixels: List.filled(1_000_000, u8(0)) }, at(0ms)).is_empty()
  }

  Desk { queue }
}

fn small_frame() -> Frame { Frame { id: backlog, pixels: [0] } }

test "a request that's handed a whole backlog of large drops is stopped, and they're lost" {
  sim.allow_panics(1)
  with Inbox = desk_with_backlog() {
    expect tasks.isolated(
      limits: request_limits,
      () => Inbox.push(small_frame(), at(500ms)).size,
    ) fails tasks.StopReport { reason: :memory, .. }

    expect Inbox.size() == 1
  }
}

test "no large drop is lost if the shared port's method deals with the drops itself" {
  with Inbox = desk_with_backlog() {
    tasks.isolated(limits: request_limits, () => Inbox.push_and_reject(small_frame(), at(500ms)))
    expect Inbox.rejected_ids() == List.filled_by(backlog, id => id) and Inbox.size() == 1
  }
}
