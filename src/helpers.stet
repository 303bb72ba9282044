// Runs slow work on helper threads, so that agents and other buyers are served meanwhile.
import cores
import server/listener
import server/slots

// Each kind of work waits in its own queue, so a sale that's on every list doesn't hold up
// requests, and a flood of requests doesn't hold up notices.
pub type Queue = requests | notices

pub fn run<R: Copy + Owned, E: Copy>(
  edit connection: listener.Connection,
  queue: Queue,
  work: pure fn() -> R fails E,
) -> R {
  claim if succeeds { identical(result, work()) }

  connection.flush()

  // The clients' addresses take turns, however many connections each has opened.
  outcome = slots.run_when_free(queue.name, slot_count, forever, () => cores.compute(work))
  some(some(value)) = outcome else fail reason_for_no_turn()
  value
}

// With no time limit, waiting work only fails to run in a shutdown, or if its task is canceled.
pub fn reason_for_no_turn() -> listener.EndReason {
  if listener.is_draining() { :draining } else { :aborted }
}

// A scan takes megabytes while it runs, so a queue only runs as many at once as there are cores.
// A shutdown may not have time for the work that's waiting, and none makes that give up.
fn slot_count() -> Int? {
  if listener.is_draining() { none } else { cores.count() }
}
